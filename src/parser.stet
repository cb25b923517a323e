// Turns a line into a command. It knows nothing of the game, so names are left as they were said.
// The lexer finds its words, name_reader its names and roles their roles. This puts them together.
import ./agenda { Task }
import ./cast { Item, Room }
import ./clauses
import ./lexer { Line }
import ./name_reader { Name }
import ./roles { Party, Roles }
import ./vocabulary { Half, Verb }

pub type Action = perform(Task) | go(Room) | sneeze | give(Item) | fetch(Item)

// An order that may not yet say who is meant. Only a sneeze, a gift or a fetch has a target. A gift
// that names its giver may also say whose the thing is, as in "Pip, give PIP'S toffee to Cook".
pub data Draft { action: Action, actor: Name? = none, target: Name? = none, owner: Name? = none }

pub type Command =
  | order(Draft)
  | ask(Name)
  | examine(Name)
  | explain(Task)
  | half(Half)
  | name(Name)
  | bare(Verb)  // A verb by itself, or without all that it needs.

// A line is refused whole, since a guess at it could cost the player a turn.
pub type Puzzle = unknown_word(Text) | muddled

// All that a line mentions. No verb, task, room or thing is listed twice.
type Parts {
  people: Roles,
  is_question: Bool,
  verbs: List<Verb> = [],
  tasks: List<Task> = [],
  rooms: List<Room> = [],
  items: List<Item> = [],
  loose_half: Half? = none,
  is_from_room: Bool = false,
}

pub fn parse(typed: Str) -> Command {
  // A terminal sends the Down key as ESC [ B, which would be read as BODY.
  if typed.contains("\u{1b}") { fail Puzzle.muddled }

  line = lexer.read_line(typed)
  if not line.is_question and clauses.has_two_orders(line.words) { fail Puzzle.muddled }
  take_apart(line).command()
}

fn take_apart(line: Line) -> Parts {
  pieces = name_reader.find_names(line.words)
  var parts = Parts { people: roles.assign(pieces), is_question: line.is_question }
  for at, piece in pieces {
    :word(word) = piece else continue
    match word {
      :verb(verb) => parts.verbs.push_unique(verb)
      :task_noun(task) | :task_verb(task) => parts.tasks.push_unique(task)
      :room(room) => {
        parts.rooms.push_unique(room)
        if pieces[..at] is [.., :word(:small(:from))] { parts.is_from_room = true }
      }
      :item(item) => parts.items.push_unique(item)
      :half(half) => parts.loose_half = half
      else => {}
    }
  }

  // "Ask Cook to bake" is an order, and "ask Cook about the cake" is a question.
  is_polite_order = parts.verbs.size > 1
    or (not parts.tasks.is_empty() and not line.is_question and line.begins_with_ask)
  if is_polite_order { parts.verbs.retain(verb => verb is not :ask) }
  parts
}

fn Parts.command(self) -> Command {
  if @verbs.size > 1 or @tasks.size > 1 or @rooms.size > 1 or @items.size > 1 {
    fail Puzzle.muddled
  }

  verb = @verbs.first()
  has_thing = @tasks.size + @rooms.size + @items.size > 0
  says_more = has_thing or not @people.parties.is_empty() or @is_question
  if @loose_half is some(half) {
    if verb is not none or says_more { fail Puzzle.muddled }
    return :half(half)
  }

  if @draft() is some(draft) { return :order(draft) }

  match (verb, @people.parties[..], @tasks.first()) {
    (some(:ask), [only], _) => :ask(only.name)
    (some(:look), [only], _) => :examine(only.name)
    (some(:look | :ask), [], some(task)) => :explain(task)
    (some(:wait | :ready | :goodbye | :quit), _, _) if says_more => fail Puzzle.muddled
    (some(:go), [_, _, ..], some(_)) => fail Puzzle.muddled  // One goes, and another does the task.
    (some(bare), _, _) => :bare(bare)
    (none, [only], _) if not has_thing and @is_question => :examine(only.name)
    (none, [only], _) if not has_thing => :name(only.name)
    else => fail Puzzle.muddled
  }
}

// The order that the line gives, or none if it lacks a part. It fails if a part is out of place.
fn Parts.draft(self) -> Draft? {
  action = try @action()

  // With its owner left out, "Pip, give Pip's toffee to Cook" has the shape of any other gift.
  if action is :give(_) and @people.possessives == 1 {
    match @people.parties[..] {
      [giver, owner, receiver] if owns_gift(owner) =>
        return @draft_for(action, [giver, receiver], owner.name)
      [giver, receiver, owner] if owns_gift(owner) =>
        return @draft_for(action, [giver, receiver], owner.name)
      else => {}
    }
  }

  @draft_for(action, @people.parties, none)
}

fn owns_gift(party: Party) -> Bool { party.is_owner and party.role is :object }

fn Parts.action(self) -> Action? {
  verb = @verbs.first()
  if @tasks.first() is some(task) {
    // These verbs can be part of a task, as in "fetch the deeds".
    is_task = verb is none | some(:go | :fetch | :give)
    return if is_task and @all_belong_to(task) { :perform(task) } else { none }
  }

  match (verb, @rooms.first(), @items.first()) {
    (none | some(:go), some(room), none) => :go(room)
    (some(:sneeze), none, none) => :sneeze
    (some(:give), none, some(item)) => :give(item)
    (some(:fetch), none, some(item)) => :fetch(item)
    else => none
  }
}

fn Parts.all_belong_to(self, task: Task) -> Bool {
  @rooms.all(room => room == task.room)
    and @items.all(item => item == task.tool or (item is :teapot and task is :safe))
}

fn Parts.draft_for(self, action: Action, parties: [Party], owner: Name?) -> Draft? {
  is_solo = action is :perform(_) | :go(_)
  draft = match parties {
    [] => Draft { action }
    [only] if is_solo or only.role is :addressed | :called => Draft { action, actor: only.name }
    [only] => Draft { action, target: only.name }
    [actor, target] if not is_solo => Draft {
      action,
      actor: actor.name,
      target: target.name,
      owner,
    }
    else => return none
  }

  if action is :give(_) and draft.target is none { return none }
  if @is_question or not @has_shape_of(action, parties) { fail Puzzle.muddled }
  if is_for_owner(draft, parties) or @needs_unnamed(draft) { none } else { draft }
}

// Whether the one who would get the thing was only named to say whose it is.
fn is_for_owner(draft: Draft, parties: [Party]) -> Bool {
  match (draft.action, parties) {
    (:give(_), [.., receiver]) => receiver.is_owner
    (:fetch(_), [first, ..]) => draft.actor is not none and first.is_owner
    else => false
  }
}

// Whether someone who isn't named has a part in the order. That's all right for the one who is to
// do it, since the narrator then asks who.
fn Parts.needs_unnamed(self, draft: Draft) -> Bool {
  @people.unnamed.any(role => match (draft.action, role) {
    (:perform(_) | :go(_), :recipient | :source) => false  // go to THE HALL
    (:perform(_) | :go(_), _) | (_, :addressed) => draft.actor is not none
    else => true
  })
}

// A draft takes its names in the order they came, which is right only for these shapes of line.
fn Parts.has_shape_of(self, action: Action, parties: [Party]) -> Bool {
  match (action, parties.map(party => party.role)[..]) {
    (:go(_), _) if @is_from_room => false
    (_, [] | [:addressed | :called]) => true
    (:go(_), [:object]) => true
    (:sneeze | :give(_), [:object | :recipient] | [:object, :recipient]) => true
    (:sneeze | :give(_), [:addressed, :object | :called | :recipient]) => true
    (:sneeze, [:object, :object] | [:addressed, :partner]) => true
    (:fetch(_), [:source] | [:addressed, :source]) => true
    else => false
  }
}
