// Turns a line into a command. It knows nothing of the game, so names are left as they were said.
import ./agenda { Task }
import ./cast { Body, Head, Item, Room }
import ./vocabulary { Half, Verb }

// A member of the household, and the half of them that's meant, if the player said. The narrator's
// "Cook-on-Pip" is Cook's head, with the body that it's said to be `on`.
pub data Name { member: Head, half: Half? = none, on: Body? = none }

pub type Action = perform(Task) | go(Room) | sneeze | give(Item) | fetch(Item)

// An order that may not yet say who is meant. Only a sneeze or a gift has a target.
pub data Draft { action: Action, actor: Name? = none, target: Name? = none }

pub type Command =
  | order(Draft)
  | ask(Name)
  | examine(Name)
  | explain(Task)
  | half(Half)
  | name(Name)
  | bare(Verb)  // A verb by itself, or without all that it needs.

// A line is refused whole, since a guess at it could cost the player a turn.
pub type Puzzle = unknown_word(Text) | muddled

// What the word before a name says of that person's part in the order.
type Role = unmarked | recipient | source

table role_after(spelling: Str) -> Role? {
  "at" or "to" or "on" or "with" => :recipient
  "from"                         => :source
  else                           => none
}

type Parts {
  verbs: List<Verb> = [],
  names: List<Name> = [],
  roles: List<Role> = [],  // One for each name.
  tasks: List<Task> = [],
  rooms: List<Room> = [],
  items: List<Item> = [],
  loose_half: Half? = none,
  is_addressed: Bool = false,  // A name comes before the last verb.
  is_question: Bool = false,
}

fn take_apart(line: Str) -> Parts {
  var parts = Parts {}, is_after_name = false, role = Role.unmarked
  spellings = vocabulary.spellings(line)
  for at, spelling in spellings {
    word = vocabulary.meaning(spelling) else fail Puzzle.unknown_word(spelling)
    following = spellings.get(at + 1)
    if is_after_name and spelling == "on" { continue }
    match word {
      :member(member) if is_after_name and spellings[at - 1] == "on" => {
        edit name = parts.names[parts.names.size - 1]
        name = Name { ..name, half: :head, on: member.own_body }
      }
      :member(member) => {
        // "The head on Pip" is whoever has Pip's body.
        if parts.loose_half == :head and spellings[at - 1] == "on" { parts.loose_half = :body }
        parts.names.push(Name { member, half: parts.loose_half.take() })
        parts.roles.push(role)
      }
      :half(half) if is_after_name and following != "of" => {
        edit name = parts.names[parts.names.size - 1]
        if name.on is none { name.half = half }
      }
      :half(half) => {
        if parts.loose_half is not none { fail Puzzle.muddled }
        parts.loose_half = half
      }
      :verb(verb) => {
        parts.verbs.push_unique(verb)
        parts.is_addressed = not parts.names.is_empty()
      }
      :task(task) => parts.tasks.push_unique(task)
      :room(room) => parts.rooms.push_unique(room)
      :item(item) => parts.items.push_unique(item)
      :filler => role = role_after(spelling) else role
    }

    if word is not (:filler | :half(_)) { role = :unmarked }

    // A name goes on through "head" in "Cook's head on Pip's body".
    is_after_name =
      word is :member(_) or (is_after_name and word is :half(:head) and following == "on")
  }

  // "Ask Cook to bake" is an order, and "ask Cook about the cake" is a question.
  parts.is_question = line.contains("?")
    or spellings.any(word => word is "about" | "what" | "is" | "does" | "know" | "knows")
  is_polite_order = parts.verbs.size > 1
    or (not parts.tasks.is_empty() and not parts.is_question and spellings.first() == "ask")
  if is_polite_order { parts.verbs.retain(verb => verb is not :ask) }
  parts
}

pub fn parse(line: Str) -> Command {
  parts = take_apart(line)
  if parts.verbs.size > 1 or parts.tasks.size > 1 or parts.rooms.size > 1 or parts.items.size > 1 {
    fail Puzzle.muddled
  }

  verb = parts.verbs.first()
  has_thing = parts.tasks.size + parts.rooms.size + parts.items.size > 0
  says_more = has_thing or not parts.names.is_empty() or parts.is_question
  if parts.loose_half is some(half) {
    if verb is not none or says_more { fail Puzzle.muddled }
    return :half(half)
  }

  if parts.draft(verb) is some(draft) {
    if parts.is_question or not parts.has_roles_of(draft) { fail Puzzle.muddled }
    return :order(draft)
  }

  match (verb, parts.names[..], parts.tasks.first()) {
    (some(:ask), [name], _) => :ask(name)
    (some(:look), [name], _) => :examine(name)
    (some(:look | :ask), [], some(task)) => :explain(task)
    (some(:wait | :ready | :goodbye | :quit), _, _) if says_more => fail Puzzle.muddled
    (some(bare), _, _) => :bare(bare)
    (none, [name], _) if not has_thing => if parts.is_question {
      :examine(name)
    } else {
      :name(name)
    }
    else => fail Puzzle.muddled
  }
}

fn Parts.draft(self, verb: Verb?) -> Draft? {
  if @tasks.first() is some(task) {
    // These verbs can be part of a task, as in "fetch the deeds".
    is_task = verb is none | some(:go | :fetch | :give)
    return if is_task and @all_belong_to(task) { @solo(:perform(task)) } else { none }
  }

  match verb {
    none | some(:go) if @items.is_empty() => @solo(:go(try @rooms.first()))
    some(_) if not @rooms.is_empty() => none
    some(:sneeze) if @items.is_empty() => @duet(:sneeze)
    some(:give) => {
      gift = try @duet(:give(try @items.first()))
      if gift.target is none { none } else { gift }
    }
    // A thing is only in one place, so it doesn't matter whom it's said to be taken from.
    some(:fetch) => Draft { ..try @duet(:fetch(try @items.first())), target: none }
    else => none
  }
}

fn Parts.all_belong_to(self, task: Task) -> Bool {
  @rooms.all(room => room == task.room)
    and @items.all(item => item == task.tool or (item is :teapot and task is :safe))
}

fn Parts.solo(self, action: Action) -> Draft? {
  if @names.size > 1 { none } else { Draft { action, actor: @names.first() } }
}

fn Parts.duet(self, action: Action) -> Draft? {
  match @names[..] {
    [] => Draft { action }
    [actor] if @is_addressed => Draft { action, actor }
    [target] => Draft { action, target }
    [actor, target] => Draft { action, actor, target }
    else => none
  }
}

// A draft takes its names in the order they came. That's wrong for "sneeze at Pip, Cook".
fn Parts.has_roles_of(self, draft: Draft) -> Bool {
  if draft.actor is not none and @roles.first() != :unmarked { return false }
  match (draft.action, @roles[..]) {
    (:give(_), [.., :source]) => false
    (:give(_), [_, :unmarked]) => @is_addressed  // "Give Maud Pip's toffee" has the giver second.
    // "Take the keys to Pip" is more than a fetch, so don't do half of it.
    (:fetch(_), [.., :recipient] | [_, :unmarked]) => false
    else => true
  }
}
