// Works out who an order is for, or what has to be asked first.
import ./cast { Body, Head, Pair }
import ./game { Order }
import ./household { Household }
import ./parser { Draft, Name }
import ./vocabulary { Half }

pub type Question = who | which_half(Head)

// The player named a head and a body that aren't together.
pub data NoSuchPair { pair: Pair }

// Whether the pair with this body has a half that answers to the name.
spec fn answers_to(house: Household, body: Body, name: Name) -> Bool {
  (name.half != :body and house.head_on(body) == name.member)
    or (name.half != :head and body.owner == name.member)
}

fn identify(house: Household, name: Name) -> Body? {
  // A name is only taken to mean someone if nobody else answers to it.
  claim if result is some(meant) {
    every body: Body { answers_to(house, body, name) == (body == meant) }
  }

  claim (result is none)
    == (name.half is none and house.head_on(name.member.own_body) != name.member)

  under_head = house.body_under(name.member)
  match name.half {
    some(:head) => under_head
    some(:body) => name.member.own_body
    none => if under_head == name.member.own_body { under_head } else { none }
  }
}

fn identify_or_ask(house: Household, given: Name?) -> Body {
  name = given else fail Question.who
  if name.on is some(body) and house.head_on(body) != name.member {
    fail NoSuchPair { pair: Pair { head: name.member, body } }
  }

  identify(house, name) else fail Question.which_half(name.member)
}

// Fails with a Question if there's any doubt about who is meant. The actor is asked about first.
pub fn resolve(house: Household, draft: Draft) -> Order {
  actor = if draft.actor is none
      and draft.action is :give(item)
      and house.holder(item) is some(holder) {
    holder
  } else {
    identify_or_ask(house, draft.actor)
  }

  match draft.action {
    :perform(task) => :perform(actor, task)
    :go(room) => :go(actor, room)
    :fetch(item) => :fetch(actor, item)
    :give(item) => :give(actor, item, identify_or_ask(house, draft.target))
    :sneeze if draft.target is none => :sneeze(actor)
    :sneeze => :sneeze_at(actor, identify_or_ask(house, draft.target))
  }
}

// Applies an answer to the name that `resolve` asked about.
pub fn with_half(house: Household, draft: Draft, half: Half) -> Draft {
  if draft.actor is some(actor) and identify(house, actor) is none {
    return Draft { ..draft, actor: Name { ..actor, half } }
  }

  Draft { ..draft, target: draft.target.map(target => Name { ..target, half }) }
}
