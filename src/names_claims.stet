// The claims' own account of what names mean. None of this runs.
part of names

// The head and the body that a name stands for. It mustn't call `namesakes`, which it checks.
spec fn stands_for(they: Pair?, name: Name) -> Pair? {
  if name.person is :member(head) { Pair { head, body: head.own_body } } else { they }
}

// Whether the pair with this body has a half that answers to the name.
spec fn answers_to(house: Household, they: Pair?, body: Body, name: Name) -> Bool {
  pair = stands_for(they, name) else return false
  (name.half != :body and house.head_on(body) == pair.head)
    or (name.half != :head and body == pair.body)
}

// Whether a name was given that fits this pair and no other.
spec fn picks_out(house: Household, they: Pair?, given: Name?, body: Body) -> Bool {
  name = given else return false
  pair = stands_for(they, name) else return false
  is_real_pair = if name.on is some(said) { house.head_on(said) == pair.head } else { true }
  is_real_pair and every other: Body { answers_to(house, they, other, name) == (other == body) }
}

// Whether a name was given that could mean two people.
spec fn is_unclear(house: Household, they: Pair?, given: Name?) -> Bool {
  given is some(name)
    and name.half is none
    and stands_for(they, name) is some(pair)
    and house.head_on(pair.body) != pair.head
}

// Whether a name fits this pair, even if it fits another too.
spec fn fits(house: Household, they: Pair?, name: Name, body: Body) -> Bool {
  answers_to(house, they, body, name)
    and if name.on is some(said) {
      stands_for(they, name)?.head == house.head_on(said)
    } else {
      true
    }
}

spec fn names_pair(they: Pair?, given: Name?, pair: Pair) -> Bool {
  given is some(name) and stands_for(they, name)?.head == pair.head and name.on == pair.body
}

pub spec fn first_unclear(house: Household, they: Pair?, draft: Draft) -> Pair? {
  if is_unclear(house, they, draft.actor) { return stands_for(they, try draft.actor) }
  if is_unclear(house, they, draft.target) { stands_for(they, try draft.target) } else { none }
}

// Whether the order has the action, thing, actor and target that the draft names, beyond doubt.
pub spec fn spells_out(house: Household, they: Pair?, draft: Draft, order: Order) -> Bool {
  match order {
    :perform(actor, task) =>
      draft.action == :perform(task) and picks_out(house, they, draft.actor, actor)
    :go(actor, room) => draft.action == :go(room) and picks_out(house, they, draft.actor, actor)
    :fetch(actor, item) => draft.action == :fetch(item)
      and picks_out(house, they, draft.actor, actor)
      and draft.target is none
    :fetch_from(actor, item, target) => draft.action == :fetch(item)
      and picks_out(house, they, draft.actor, actor)
      and picks_out(house, they, draft.target, target)
    :sneeze(actor) => draft.action is :sneeze
      and picks_out(house, they, draft.actor, actor)
      and draft.target is none
    :sneeze_at(actor, target) => draft.action is :sneeze
      and picks_out(house, they, draft.actor, actor)
      and picks_out(house, they, draft.target, target)
    :give(actor, item, target) => draft.action == :give(item)
      and (picks_out(house, they, draft.actor, actor)
        or (draft.actor is none and house.holder(item) == actor))
      and picks_out(house, they, draft.target, target)
      and if (draft.actor, draft.owner) is (some(_), some(owner)) {
        fits(house, they, owner, actor)
      } else {
        true
      }
    :wait | :let_in | :show_out => false
  }
}

// Whether a name is clear, and is of the pair that now has this half of the one asked about.
pub spec fn names_choice(
  house: Household,
  they: Pair?,
  asked: Pair,
  name: Name,
  half: Half,
) -> Bool {
  picks_out(
    house,
    they,
    name,
    if half is :head { house.body_under(asked.head) } else { asked.body },
  )
}

// The name that's given, with one half of a member in place of a plain THEY.
spec fn in_full(they: Pair, half: Half, given: Name?) -> Name? {
  if given == (Name { person: :they }) { choice_name(they, half) } else { given }
}

// While THEY are together, a draft gives just the order that it would with either half named.
pub proof fn they_are_as_if_named(house: Household, they: Pair, half: Half, draft: Draft) {
  require house.head_on(they.body) == they.head

  spec named = Draft {
    ..draft,
    actor: in_full(they, half, draft.actor),
    target: in_full(they, half, draft.target),
    owner: in_full(they, half, draft.owner),
  }

  claim every order: Order {
    spells_out(house, they, draft, order) == spells_out(house, they, named, order)
  }
}
