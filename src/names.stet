// Works out who an order is for, or what has to be asked first. Throughout, `they` is the pair that
// was last given an order, if any has been.
part names_claims

import ./cast { Body, Pair }
import ./game { Order }
import ./household { Household }
import ./name_reader { Name }
import ./parser { Draft }
import ./vocabulary { Half }

pub type Question = who | which_half(Pair)

// The player named a head and a body that aren't together.
pub data NoSuchPair { pair: Pair }

// The player said THEY before anyone had been given an order.
pub data NoTheyYet {}

// The player said that a gift belongs to someone other than its giver.
pub data NotTheGivers {}

// The head and the body that go by a name, which needn't be together.
pub fn namesakes(they: Pair?, name: Name) -> Pair? {
  match name.person {
    :member(head) => Pair { head, body: head.own_body }
    :they => they
  }
}

// The bodies of the pairs that a name could mean: one if it's clear, two if it isn't, and none for
// THEY before there are any.
fn candidates(house: Household, they: Pair?, name: Name) -> List<Body> {
  claim every body: Body { result.has(body) == answers_to(house, they, body, name) }
  claim result.is_empty() == (stands_for(they, name) is none)
  claim (result.size > 1) == is_unclear(house, they, name)

  // A name is only taken to mean someone if nobody else answers to it.
  claim if result.size == 1 {
    every body: Body { answers_to(house, they, body, name) == (body == result[0]) }
  }

  pair = namesakes(they, name) else return []
  under_head = house.body_under(pair.head)
  match name.half {
    some(:head) => [under_head]
    some(:body) => [pair.body]
    none => if under_head == pair.body { [under_head] } else { [under_head, pair.body] }
  }
}

// The head and the body that a name puts together, if they're really apart.
pub fn false_pair(house: Household, they: Pair?, name: Name) -> Pair? {
  body = try name.on
  head = try namesakes(they, name)?.head
  if house.head_on(body) == head { none } else { Pair { head, body } }
}

// Refuses a name that can't be anybody's, and returns the namesakes of any other.
fn vet(house: Household, they: Pair?, name: Name) -> Pair {
  meant = namesakes(they, name) else fail NoTheyYet {}
  if false_pair(house, they, name) is some(pair) { fail NoSuchPair { pair } }
  meant
}

// Fails with a Question if there's any doubt about who is meant. The actor is asked about first.
pub fn resolve(house: Household, they: Pair?, draft: Draft) -> Order {
  claim every order: Order {
    spells_out(house, they, draft, order) == (succeeds and result == order)
  }

  claim if fails Question(:which_half(pair)) { first_unclear(house, they, draft) == pair }
  claim if fails Question(:who) {
    draft.actor is none or (draft.action is :give(_) and draft.target is none)
  }

  claim if fails NoSuchPair(named) {
    house.head_on(named.pair.body) != named.pair.head
      and (names_pair(they, draft.actor, named.pair)
        or names_pair(they, draft.target, named.pair)
        or names_pair(they, draft.owner, named.pair))
  }

  claim if fails NoTheyYet(_) {
    they is none
      and (draft.actor?.person == :they
        or draft.target?.person == :they
        or draft.owner?.person == :they)
  }

  refuse_if_hopeless(house, they, draft)
  actor = identify_actor(house, they, draft)
  match draft.action {
    :perform(task) => :perform(actor, task)
    :go(room) => :go(actor, room)
    :fetch(item) if draft.target is none => :fetch(actor, item)
    :fetch(item) => :fetch_from(actor, item, identify_or_ask(house, they, draft.target))
    :give(item) => :give(actor, item, identify_or_ask(house, they, draft.target))
    :sneeze if draft.target is none => :sneeze(actor)
    :sneeze => :sneeze_at(actor, identify_or_ask(house, they, draft.target))
  }
}

// No answer about the actor could save these orders, so the player isn't asked for one.
fn refuse_if_hopeless(house: Household, they: Pair?, draft: Draft) {
  has_target = draft.action is :sneeze | :give(_) | :fetch(_)
  if they is none and has_target and draft.target?.person == :they { fail NoTheyYet {} }

  if draft.action is :give(_) and draft.actor is some(giver) and draft.owner is some(owner) {
    _ = vet(house, they, giver)
    _ = vet(house, they, owner)
    owners = candidates(house, they, owner)
    if not candidates(house, they, giver).any(body => owners.has(body)) { fail NotTheGivers {} }
  }
}

// A gift with no giver comes from whoever has the thing.
fn identify_actor(house: Household, they: Pair?, draft: Draft) -> Body {
  if draft.actor is none and draft.action is :give(item) and house.holder(item) is some(holder) {
    return holder
  }

  identify_or_ask(house, they, draft.actor)
}

fn identify_or_ask(house: Household, they: Pair?, given: Name?) -> Body {
  name = given else fail Question.who
  meant = vet(house, they, name)
  [body] = candidates(house, they, name)[..] else fail Question.which_half(meant)
  body
}

// Whether a name answers "Which half?". One that isn't a clear name for either choice may still be
// an attempt at one, which is then corrected or asked about in its turn.
pub fn is_answer(house: Household, they: Pair?, asked: Pair, name: Name) -> Bool {
  claim result
    == (mentions_asked(they, asked, name)
      or names_choice(house, they, asked, name, :head)
      or names_choice(house, they, asked, name, :body))

  if mentions_asked(they, asked, name) { return true }
  [body] = candidates(house, they, name)[..] else return false
  false_pair(house, they, name) is none
    and (house.head_on(body) == asked.head or body == asked.body)
}

// Whether a name has one of the two halves that the player was asked to choose between.
fn mentions_asked(they: Pair?, asked: Pair, name: Name) -> Bool {
  claim result
    == (stands_for(they, name) is some(named) and match name.half {
      some(:head) => named.head == asked.head
      some(:body) => named.body == asked.body
      none => named.head == asked.head or named.body == asked.body
    })

  // No other member's name has a half of Cook, and hers always does.
  claim if asked.is_matched() and name.person is :member(member) {
    result == (member == asked.head)
  }

  pair = namesakes(they, name) else return false
  (name.half != :body and pair.head == asked.head)
    or (name.half != :head and pair.body == asked.body)
}

// What a bare HEAD or BODY is short for, as an answer.
pub fn choice_name(asked: Pair, half: Half) -> Name {
  claim result.half == half and result.on is none
  claim stands_for(none, result) is some(named)
    and if half is :head { named.head == asked.head } else { named.body == asked.body }

  Name { person: :member(if half is :head { asked.head } else { asked.body.owner }), half }
}

// Puts the player's answer in place of the name that `resolve` asked about.
pub fn with_answer(house: Household, they: Pair?, draft: Draft, answer: Name) -> Draft {
  claim result
    == if is_unclear(house, they, draft.actor) {
      Draft { ..draft, actor: answer }
    } else {
      Draft { ..draft, target: answer }
    }

  if draft.actor is some(actor) and candidates(house, they, actor).size > 1 {
    return Draft { ..draft, actor: answer }
  }

  Draft { ..draft, target: answer }
}
