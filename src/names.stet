// Works out who an order is for, or what has to be asked first. Throughout, `they` is the pair that
// was last given an order, if any has been.
import ./cast { Body, Pair }
import ./game { Order }
import ./household { Household }
import ./name_reader { Name }
import ./parser { Draft }
import ./vocabulary { Half }

pub type Question = who | which_half(Pair)

// The player named a head and a body that aren't together.
pub data NoSuchPair { pair: Pair }

// The player said THEY before anyone had been given an order.
pub data NoTheyYet {}

// The player said that a gift belongs to someone other than its giver.
pub data NotTheGivers {}

// The claims' own account of a name's head and body. It mustn't call `halves`, which it checks.
spec fn stands_for(they: Pair?, name: Name) -> Pair? {
  if name.person is :member(head) { Pair { head, body: head.own_body } } else { they }
}

// Whether the pair with this body has a half that answers to the name.
spec fn answers_to(house: Household, they: Pair?, body: Body, name: Name) -> Bool {
  pair = stands_for(they, name) else return false
  (name.half != :body and house.head_on(body) == pair.head)
    or (name.half != :head and body == pair.body)
}

// Whether a name was given that fits this pair and no other.
spec fn picks_out(house: Household, they: Pair?, given: Name?, body: Body) -> Bool {
  name = given else return false
  pair = stands_for(they, name) else return false
  is_real_pair = if name.on is some(said) { house.head_on(said) == pair.head } else { true }
  is_real_pair and every other: Body { answers_to(house, they, other, name) == (other == body) }
}

// Whether a name was given that could mean two people.
spec fn is_unclear(house: Household, they: Pair?, given: Name?) -> Bool {
  given is some(name)
    and name.half is none
    and stands_for(they, name) is some(pair)
    and house.head_on(pair.body) != pair.head
}

// Whether a name fits this pair, even if it fits another too.
spec fn fits(house: Household, they: Pair?, name: Name, body: Body) -> Bool {
  answers_to(house, they, body, name)
    and if name.on is some(said) {
      stands_for(they, name)?.head == house.head_on(said)
    } else {
      true
    }
}

spec fn names_pair(they: Pair?, given: Name?, pair: Pair) -> Bool {
  given is some(name) and stands_for(they, name)?.head == pair.head and name.on == pair.body
}

pub spec fn first_unclear(house: Household, they: Pair?, draft: Draft) -> Pair? {
  if is_unclear(house, they, draft.actor) { return stands_for(they, try draft.actor) }
  if is_unclear(house, they, draft.target) { stands_for(they, try draft.target) } else { none }
}

// Whether the order has the action, thing, actor and target that the draft names, beyond doubt.
pub spec fn spells_out(house: Household, they: Pair?, draft: Draft, order: Order) -> Bool {
  match order {
    :perform(actor, task) =>
      draft.action == :perform(task) and picks_out(house, they, draft.actor, actor)
    :go(actor, room) => draft.action == :go(room) and picks_out(house, they, draft.actor, actor)
    :fetch(actor, item) => draft.action == :fetch(item)
      and picks_out(house, they, draft.actor, actor)
      and draft.target is none
    :fetch_from(actor, item, target) => draft.action == :fetch(item)
      and picks_out(house, they, draft.actor, actor)
      and picks_out(house, they, draft.target, target)
    :sneeze(actor) => draft.action is :sneeze
      and picks_out(house, they, draft.actor, actor)
      and draft.target is none
    :sneeze_at(actor, target) => draft.action is :sneeze
      and picks_out(house, they, draft.actor, actor)
      and picks_out(house, they, draft.target, target)
    :give(actor, item, target) => draft.action == :give(item)
      and (picks_out(house, they, draft.actor, actor)
        or (draft.actor is none and house.holder(item) == actor))
      and picks_out(house, they, draft.target, target)
      and if (draft.actor, draft.owner) is (some(_), some(owner)) {
        fits(house, they, owner, actor)
      } else {
        true
      }
    :wait | :let_in | :show_out => false
  }
}

// The head and the body that go by a name, which needn't be together.
pub fn halves(they: Pair?, name: Name) -> Pair? {
  match name.person {
    :member(head) => Pair { head, body: head.own_body }
    :they => they
  }
}

fn identify(house: Household, they: Pair?, name: Name) -> Body? {
  // A name is only taken to mean someone if nobody else answers to it.
  claim if result is some(meant) {
    every body: Body { answers_to(house, they, body, name) == (body == meant) }
  }

  claim (result is none) == (stands_for(they, name) is none or is_unclear(house, they, name))

  pair = try halves(they, name)
  under_head = house.body_under(pair.head)
  match name.half {
    some(:head) => under_head
    some(:body) => pair.body
    none => if under_head == pair.body { under_head } else { none }
  }
}

// The head and the body that a name puts together, if they're really apart.
pub fn false_pair(house: Household, they: Pair?, name: Name) -> Pair? {
  body = try name.on
  head = try halves(they, name)?.head
  if house.head_on(body) == head { none } else { Pair { head, body } }
}

fn real_halves(house: Household, they: Pair?, name: Name) -> Pair {
  meant = halves(they, name) else fail NoTheyYet {}
  if false_pair(house, they, name) is some(pair) { fail NoSuchPair { pair } }
  meant
}

fn identify_or_ask(house: Household, they: Pair?, given: Name?) -> Body {
  name = given else fail Question.who
  meant = real_halves(house, they, name)
  identify(house, they, name) else fail Question.which_half(meant)
}

// The one or two pairs that a name could mean.
fn candidates(house: Household, they: Pair?, name: Name) -> List<Body> {
  meant = real_halves(house, they, name)
  if identify(house, they, name) is some(body) {
    [body]
  } else {
    [house.body_under(meant.head), meant.body]
  }
}

// Fails with a Question if there's any doubt about who is meant. The actor is asked about first.
pub fn resolve(house: Household, they: Pair?, draft: Draft) -> Order {
  claim every order: Order {
    spells_out(house, they, draft, order) == (succeeds and result == order)
  }

  claim if fails Question(:which_half(pair)) { first_unclear(house, they, draft) == pair }
  claim if fails Question(:who) {
    draft.actor is none or (draft.action is :give(_) and draft.target is none)
  }

  claim if fails NoSuchPair(named) {
    house.head_on(named.pair.body) != named.pair.head
      and (names_pair(they, draft.actor, named.pair)
        or names_pair(they, draft.target, named.pair)
        or names_pair(they, draft.owner, named.pair))
  }

  claim if fails NoTheyYet(_) {
    they is none
      and (draft.actor?.person == :they
        or draft.target?.person == :they
        or draft.owner?.person == :they)
  }

  // No answer about the actor could save these orders, so the player isn't asked for one.
  has_target = draft.action is :sneeze | :give(_) | :fetch(_)
  if they is none and has_target and draft.target?.person == :they { fail NoTheyYet {} }
  if draft.action is :give(_) and draft.actor is some(giver) and draft.owner is some(owner) {
    (givers, owners) = (candidates(house, they, giver), candidates(house, they, owner))
    if not givers.any(body => owners.has(body)) { fail NotTheGivers {} }
  }

  actor = if draft.actor is none
      and draft.action is :give(item)
      and house.holder(item) is some(holder) {
    holder
  } else {
    identify_or_ask(house, they, draft.actor)
  }

  match draft.action {
    :perform(task) => :perform(actor, task)
    :go(room) => :go(actor, room)
    :fetch(item) if draft.target is none => :fetch(actor, item)
    :fetch(item) => :fetch_from(actor, item, identify_or_ask(house, they, draft.target))
    :give(item) => :give(actor, item, identify_or_ask(house, they, draft.target))
    :sneeze if draft.target is none => :sneeze(actor)
    :sneeze => :sneeze_at(actor, identify_or_ask(house, they, draft.target))
  }
}

// The name that's given, with one half of a member in place of a plain THEY.
spec fn in_full(they: Pair, half: Half, given: Name?) -> Name? {
  if given == (Name { person: :they }) { half_of(they, half) } else { given }
}

// While THEY are together, a draft gives just the order that it would with either half named.
pub proof fn they_are_as_if_named(house: Household, they: Pair, half: Half, draft: Draft) {
  require house.head_on(they.body) == they.head

  spec named = Draft {
    ..draft,
    actor: in_full(they, half, draft.actor),
    target: in_full(they, half, draft.target),
    owner: in_full(they, half, draft.owner),
  }

  claim every order: Order {
    spells_out(house, they, draft, order) == spells_out(house, they, named, order)
  }
}

// Whether a name is clear, and is of the pair that now has this half of the one asked about.
pub spec fn names_choice(
  house: Household,
  they: Pair?,
  asked: Pair,
  name: Name,
  half: Half,
) -> Bool {
  picks_out(
    house,
    they,
    name,
    if half is :head { house.body_under(asked.head) } else { asked.body },
  )
}

// Whether a name answers "Which half?". One that isn't a clear name for either choice may still be
// an attempt at one, which is then corrected or asked about in its turn.
pub fn is_answer(house: Household, they: Pair?, asked: Pair, name: Name) -> Bool {
  claim result
    == (has_half_of(they, asked, name)
      or names_choice(house, they, asked, name, :head)
      or names_choice(house, they, asked, name, :body))

  if has_half_of(they, asked, name) { return true }
  body = identify(house, they, name) else return false
  false_pair(house, they, name) is none
    and (house.head_on(body) == asked.head or body == asked.body)
}

// Whether a name has one of the two halves that the player was asked to choose between.
fn has_half_of(they: Pair?, asked: Pair, name: Name) -> Bool {
  claim result
    == (stands_for(they, name) is some(named) and match name.half {
      some(:head) => named.head == asked.head
      some(:body) => named.body == asked.body
      none => named.head == asked.head or named.body == asked.body
    })

  // No other member's name has a half of Cook, and hers always does.
  claim if asked.is_matched() and name.person is :member(member) {
    result == (member == asked.head)
  }

  pair = halves(they, name) else return false
  (name.half != :body and pair.head == asked.head)
    or (name.half != :head and pair.body == asked.body)
}

// What a bare HEAD or BODY is short for, as an answer.
pub fn half_of(asked: Pair, half: Half) -> Name {
  claim result.half == half and result.on is none
  claim stands_for(none, result) is some(named)
    and if half is :head { named.head == asked.head } else { named.body == asked.body }

  Name { person: :member(if half is :head { asked.head } else { asked.body.owner }), half }
}

// Puts the player's answer in place of the name that `resolve` asked about.
pub fn with_answer(house: Household, they: Pair?, draft: Draft, answer: Name) -> Draft {
  claim result
    == if is_unclear(house, they, draft.actor) {
      Draft { ..draft, actor: answer }
    } else {
      Draft { ..draft, target: answer }
    }

  if draft.actor is some(actor)
      and halves(they, actor) is not none
      and identify(house, they, actor) is none {
    return Draft { ..draft, actor: answer }
  }

  Draft { ..draft, target: answer }
}
