// Works out who an order is for, or what has to be asked first. Throughout, `they` is the pair that
// was last given an order, if any has been.
part names_claims

import ./cast { Body, Pair }
import ./game { Order }
import ./household { Household }
import ./name_reader { Name }
import ./parser { Draft }
import ./vocabulary { Half }

pub type Question = who | which_half(Pair)

// The player named a head and a body that aren't together.
pub data NoSuchPair { pair: Pair }

// The player said THEY before anyone had been given an order.
pub data NoTheyYet {}

// The player said that a gift belongs to someone other than its giver.
pub data NotTheGivers {}

// The head and the body that go by a name, which needn't be together.
pub fn namesakes(they: Pair?, name: Name) -> Pair? {
  match name.person {
    :member(head) => Pair { head, body: head.own_body }
    :they => they
  }
}

fn identify(house: Household, they: Pair?, name: Name) -> Body? {
  // A name is only taken to mean someone if nobody else answers to it.
  claim if result is some(meant) {
    every body: Body { answers_to(house, they, body, name) == (body == meant) }
  }

  claim (result is none) == (stands_for(they, name) is none or is_unclear(house, they, name))

  pair = try namesakes(they, name)
  under_head = house.body_under(pair.head)
  match name.half {
    some(:head) => under_head
    some(:body) => pair.body
    none => if under_head == pair.body { under_head } else { none }
  }
}

// The head and the body that a name puts together, if they're really apart.
pub fn false_pair(house: Household, they: Pair?, name: Name) -> Pair? {
  body = try name.on
  head = try namesakes(they, name)?.head
  if house.head_on(body) == head { none } else { Pair { head, body } }
}

fn vet(house: Household, they: Pair?, name: Name) -> Pair {
  meant = namesakes(they, name) else fail NoTheyYet {}
  if false_pair(house, they, name) is some(pair) { fail NoSuchPair { pair } }
  meant
}

fn identify_or_ask(house: Household, they: Pair?, given: Name?) -> Body {
  name = given else fail Question.who
  meant = vet(house, they, name)
  identify(house, they, name) else fail Question.which_half(meant)
}

// The one or two pairs that a name could mean.
fn candidates(house: Household, they: Pair?, name: Name) -> List<Body> {
  meant = vet(house, they, name)
  if identify(house, they, name) is some(body) {
    [body]
  } else {
    [house.body_under(meant.head), meant.body]
  }
}

// Fails with a Question if there's any doubt about who is meant. The actor is asked about first.
pub fn resolve(house: Household, they: Pair?, draft: Draft) -> Order {
  claim every order: Order {
    spells_out(house, they, draft, order) == (succeeds and result == order)
  }

  claim if fails Question(:which_half(pair)) { first_unclear(house, they, draft) == pair }
  claim if fails Question(:who) {
    draft.actor is none or (draft.action is :give(_) and draft.target is none)
  }

  claim if fails NoSuchPair(named) {
    house.head_on(named.pair.body) != named.pair.head
      and (names_pair(they, draft.actor, named.pair)
        or names_pair(they, draft.target, named.pair)
        or names_pair(they, draft.owner, named.pair))
  }

  claim if fails NoTheyYet(_) {
    they is none
      and (draft.actor?.person == :they
        or draft.target?.person == :they
        or draft.owner?.person == :they)
  }

  // No answer about the actor could save these orders, so the player isn't asked for one.
  has_target = draft.action is :sneeze | :give(_) | :fetch(_)
  if they is none and has_target and draft.target?.person == :they { fail NoTheyYet {} }
  if draft.action is :give(_) and draft.actor is some(giver) and draft.owner is some(owner) {
    (givers, owners) = (candidates(house, they, giver), candidates(house, they, owner))
    if not givers.any(body => owners.has(body)) { fail NotTheGivers {} }
  }

  actor = if draft.actor is none
      and draft.action is :give(item)
      and house.holder(item) is some(holder) {
    holder
  } else {
    identify_or_ask(house, they, draft.actor)
  }

  match draft.action {
    :perform(task) => :perform(actor, task)
    :go(room) => :go(actor, room)
    :fetch(item) if draft.target is none => :fetch(actor, item)
    :fetch(item) => :fetch_from(actor, item, identify_or_ask(house, they, draft.target))
    :give(item) => :give(actor, item, identify_or_ask(house, they, draft.target))
    :sneeze if draft.target is none => :sneeze(actor)
    :sneeze => :sneeze_at(actor, identify_or_ask(house, they, draft.target))
  }
}

// Whether a name answers "Which half?". One that isn't a clear name for either choice may still be
// an attempt at one, which is then corrected or asked about in its turn.
pub fn is_answer(house: Household, they: Pair?, asked: Pair, name: Name) -> Bool {
  claim result
    == (mentions_asked(they, asked, name)
      or names_choice(house, they, asked, name, :head)
      or names_choice(house, they, asked, name, :body))

  if mentions_asked(they, asked, name) { return true }
  body = identify(house, they, name) else return false
  false_pair(house, they, name) is none
    and (house.head_on(body) == asked.head or body == asked.body)
}

// Whether a name has one of the two halves that the player was asked to choose between.
fn mentions_asked(they: Pair?, asked: Pair, name: Name) -> Bool {
  claim result
    == (stands_for(they, name) is some(named) and match name.half {
      some(:head) => named.head == asked.head
      some(:body) => named.body == asked.body
      none => named.head == asked.head or named.body == asked.body
    })

  // No other member's name has a half of Cook, and hers always does.
  claim if asked.is_matched() and name.person is :member(member) {
    result == (member == asked.head)
  }

  pair = namesakes(they, name) else return false
  (name.half != :body and pair.head == asked.head)
    or (name.half != :head and pair.body == asked.body)
}

// What a bare HEAD or BODY is short for, as an answer.
pub fn choice_name(asked: Pair, half: Half) -> Name {
  claim result.half == half and result.on is none
  claim stands_for(none, result) is some(named)
    and if half is :head { named.head == asked.head } else { named.body == asked.body }

  Name { person: :member(if half is :head { asked.head } else { asked.body.owner }), half }
}

// Puts the player's answer in place of the name that `resolve` asked about.
pub fn with_answer(house: Household, they: Pair?, draft: Draft, answer: Name) -> Draft {
  claim result
    == if is_unclear(house, they, draft.actor) {
      Draft { ..draft, actor: answer }
    } else {
      Draft { ..draft, target: answer }
    }

  if draft.actor is some(actor)
      and namesakes(they, actor) is not none
      and identify(house, they, actor) is none {
    return Draft { ..draft, actor: answer }
  }

  Draft { ..draft, target: answer }
}
