// Works out who an order is for, or what has to be asked first.
import ./cast { Body, Head, Pair }
import ./game { Order }
import ./household { Household }
import ./parser { Draft, Name }

pub type Question = who | which_half(Head)

// The player named a head and a body that aren't together.
pub data NoSuchPair { pair: Pair }

// Whether the pair with this body has a half that answers to the name.
spec fn answers_to(house: Household, body: Body, name: Name) -> Bool {
  (name.half != :body and house.head_on(body) == name.member)
    or (name.half != :head and body.owner == name.member)
}

// Whether a name was given that fits this pair and no other.
spec fn picks_out(house: Household, given: Name?, body: Body) -> Bool {
  name = given else return false
  is_real_pair = if name.on is some(said) { house.head_on(said) == name.member } else { true }
  is_real_pair and every other: Body { answers_to(house, other, name) == (other == body) }
}

// Whether a name was given that could mean two people.
spec fn is_unclear(house: Household, given: Name?) -> Bool {
  given is some(name) and name.half is none and house.head_on(name.member.own_body) != name.member
}

spec fn names_pair(given: Name?, pair: Pair) -> Bool {
  given is some(name) and name.member == pair.head and name.on == pair.body
}

pub spec fn first_unclear(house: Household, draft: Draft) -> Head? {
  if is_unclear(house, draft.actor) { return draft.actor?.member }
  if is_unclear(house, draft.target) { draft.target?.member } else { none }
}

// Whether the order has the action, thing, actor and target that the draft names, beyond doubt.
pub spec fn spells_out(house: Household, draft: Draft, order: Order) -> Bool {
  match order {
    :perform(actor, task) => draft.action == :perform(task) and picks_out(house, draft.actor, actor)
    :go(actor, room) => draft.action == :go(room) and picks_out(house, draft.actor, actor)
    :fetch(actor, item) =>
      draft.action == :fetch(item) and picks_out(house, draft.actor, actor) and draft.target is none
    :fetch_from(actor, item, target) => draft.action == :fetch(item)
      and picks_out(house, draft.actor, actor)
      and picks_out(house, draft.target, target)
    :sneeze(actor) =>
      draft.action is :sneeze and picks_out(house, draft.actor, actor) and draft.target is none
    :sneeze_at(actor, target) => draft.action is :sneeze
      and picks_out(house, draft.actor, actor)
      and picks_out(house, draft.target, target)
    :give(actor, item, target) => draft.action == :give(item)
      and (picks_out(house, draft.actor, actor)
        or (draft.actor is none and house.holder(item) == actor))
      and picks_out(house, draft.target, target)
    :wait | :let_in | :show_out => false
  }
}

fn identify(house: Household, name: Name) -> Body? {
  // A name is only taken to mean someone if nobody else answers to it.
  claim if result is some(meant) {
    every body: Body { answers_to(house, body, name) == (body == meant) }
  }

  claim (result is none)
    == (name.half is none and house.head_on(name.member.own_body) != name.member)

  under_head = house.body_under(name.member)
  match name.half {
    some(:head) => under_head
    some(:body) => name.member.own_body
    none => if under_head == name.member.own_body { under_head } else { none }
  }
}

// The head and the body that a name puts together, if they're really apart.
pub fn false_pair(house: Household, name: Name) -> Pair? {
  body = try name.on
  if house.head_on(body) == name.member { none } else { Pair { head: name.member, body } }
}

fn identify_or_ask(house: Household, given: Name?) -> Body {
  name = given else fail Question.who
  if false_pair(house, name) is some(pair) { fail NoSuchPair { pair } }
  identify(house, name) else fail Question.which_half(name.member)
}

// Fails with a Question if there's any doubt about who is meant. The actor is asked about first.
pub fn resolve(house: Household, draft: Draft) -> Order {
  claim every order: Order {
    spells_out(house, draft, order) == (succeeds and result == order)
  }

  claim if fails Question(:which_half(member)) { first_unclear(house, draft) == member }
  claim if fails Question(:who) {
    draft.actor is none or (draft.action is :give(_) and draft.target is none)
  }

  claim if fails NoSuchPair(named) {
    house.head_on(named.pair.body) != named.pair.head
      and (names_pair(draft.actor, named.pair) or names_pair(draft.target, named.pair))
  }

  actor = if draft.actor is none
      and draft.action is :give(item)
      and house.holder(item) is some(holder) {
    holder
  } else {
    identify_or_ask(house, draft.actor)
  }

  match draft.action {
    :perform(task) => :perform(actor, task)
    :go(room) => :go(actor, room)
    :fetch(item) if draft.target is none => :fetch(actor, item)
    :fetch(item) => :fetch_from(actor, item, identify_or_ask(house, draft.target))
    :give(item) => :give(actor, item, identify_or_ask(house, draft.target))
    :sneeze if draft.target is none => :sneeze(actor)
    :sneeze => :sneeze_at(actor, identify_or_ask(house, draft.target))
  }
}

// Puts the player's answer in place of the name that `resolve` asked about.
pub fn with_answer(house: Household, draft: Draft, answer: Name) -> Draft {
  claim result
    == if is_unclear(house, draft.actor) {
      Draft { ..draft, actor: answer }
    } else {
      Draft { ..draft, target: answer }
    }

  if draft.actor is some(actor) and identify(house, actor) is none {
    return Draft { ..draft, actor: answer }
  }

  Draft { ..draft, target: answer }
}
