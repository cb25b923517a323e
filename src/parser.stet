// Turns a line into a command. It knows nothing of the game, so names are left as they were said.
import ./agenda { Task }
import ./cast { Item, Room }
import ./clauses
import ./lexer
import ./name_reader { Name }
import ./vocabulary { Half, Small, Verb }

pub type Action = perform(Task) | go(Room) | sneeze | give(Item) | fetch(Item)

// An order that may not yet say who is meant. Only a sneeze, a gift or a fetch has a target. A gift
// that names its giver may also say whose the thing is, as in "Pip, give PIP'S toffee to Cook".
pub data Draft { action: Action, actor: Name? = none, target: Name? = none, owner: Name? = none }

pub type Command =
  | order(Draft)
  | ask(Name)
  | examine(Name)
  | explain(Task)
  | half(Half)
  | name(Name)
  | bare(Verb)  // A verb by itself, or without all that it needs.

// A line is refused whole, since a guess at it could cost the player a turn.
pub type Puzzle = unknown_word(Text) | muddled

// Where a name stands in the line. The deed is the first verb or task, apart from ASK.
type Role =
  | addressed  // COOK, sneeze
  | partner    // Pip and COOK, swap
  | aside      // Pip, tell COOK to sneeze, or any other name before the deed
  | object     // give COOK the keys
  | called     // sneeze, COOK
  | recipient  // sneeze at COOK
  | source     // take the keys from COOK

// How a small word changes the role of the next name.
table role_after(role: Role, small: Small) -> Role {
  :addressed or :partner | :at or :to or :on or :with_ or :from => :aside
  :aside                 | :and_                                => :partner
  :object                | :pause                               => :called
  :object or :called     | :at or :to or :on or :with_          => :recipient
  :object or :called     | :from                                => :source
  :recipient             | :from                                => :source
  _                      | _                                    => role
}

type Parts {
  verbs: List<Verb> = [],
  names: List<Name> = [],
  roles: List<Role> = [],    // One for each name.
  owners: List<Int> = [],    // Which of the names own a thing, as in COOK'S KEYS.
  gift_owner: Name? = none,  // This one is taken out of the names.
  unnamed: List<Role> = [],  // Where a name was due and none came, as in SNEEZE AT HER.
  tasks: List<Task> = [],
  rooms: List<Room> = [],
  items: List<Item> = [],
  loose_half: Half? = none,
  is_from_room: Bool = false,
  is_question: Bool = false,
}

fn take_apart(typed: Str) -> Parts {
  var parts = Parts {}, role = Role.addressed
  line = lexer.read_line(typed)
  words = line.words
  parts.is_question = line.is_question
  if not parts.is_question and clauses.has_two_orders(words) { fail Puzzle.muddled }

  pieces = name_reader.find_names(words)
  for at, piece in pieces {
    :word(word) = piece else {
      if piece is :name(name) { parts.names.push(name) }
      parts.roles.push(role)
      role = parts.unmarked_role()
      continue
    }

    previous = pieces.get(at - 1)

    // In "give the keys to, Pip", he may be the one who's addressed.
    is_name_past = word is :item(_) or (word is :small(:pause | :and_) and parts.names.is_empty())
    if is_name_past and role is :recipient | :source { parts.unnamed.push_unique(role) }

    // "Get Cook to bake" and "send Pip up the chimney" are addressed to the object.
    if word is :verb(_) | :task_noun(_) | :task_verb(_)
        and previous is some(:word(:small(:to | :up)))
        and parts.roles == [:object] {
      parts.roles = [:addressed]
    }

    match word {
      :half(half) => parts.loose_half = half
      :verb(verb) => parts.verbs.push_unique(verb)
      :task_noun(task) | :task_verb(task) => parts.tasks.push_unique(task)
      :room(room) => {
        parts.rooms.push_unique(room)
        if previous == :word(:small(:from)) { parts.is_from_room = true }
      }
      :item(item) => parts.items.push_unique(item)
      // In "bake her a cake", it doesn't matter who she is.
      :unnamed => if parts.tasks.is_empty() { parts.unnamed.push_unique(role) }
      :possessive => parts.owners.push(parts.names.size - 1)
      :small(small) => role = role_after(role, small)
      :person(_) | :unknown(_) => {}
    }

    // No name is due after "sneeze at the pepper".
    if word is not (:small(_) | :possessive | :half(_))
        or (word is :small(:pepper) and role is :recipient | :source) {
      role = parts.unmarked_role()
    }
  }

  if role is :recipient | :source { parts.unnamed.push_unique(role) }

  // "Ask Cook to bake" is an order, and "ask Cook about the cake" is a question.
  is_polite_order = parts.verbs.size > 1
    or (not parts.tasks.is_empty() and not parts.is_question and line.begins_with_ask)
  if is_polite_order { parts.verbs.retain(verb => verb is not :ask) }
  parts.set_gift_owner_apart()
  parts
}

// With its owner left out, "Pip, give Pip's toffee to Cook" has the shape of any other gift.
fn Parts.set_gift_owner_apart(edit self) {
  [at] = @owners[..] else return
  if @verbs != [:give] or @names.size != 3 or at is not (1 | 2) or @roles.get(at) != :object {
    return
  }

  @gift_owner = @names.remove(at)
  _ = @roles.remove(at)
  @owners = []
}

// The role of a name that came next, with no small word before it.
fn Parts.unmarked_role(self) -> Role {
  if not @tasks.is_empty() or @verbs.any(verb => verb is not :ask) { return :object }
  if @names.is_empty() { :addressed } else { :aside }
}

pub fn parse(line: Str) -> Command {
  // A terminal sends the Down key as ESC [ B, which would be read as BODY.
  if line.contains("\u{1b}") { fail Puzzle.muddled }

  parts = take_apart(line)
  if parts.verbs.size > 1 or parts.tasks.size > 1 or parts.rooms.size > 1 or parts.items.size > 1 {
    fail Puzzle.muddled
  }

  verb = parts.verbs.first()
  has_thing = parts.tasks.size + parts.rooms.size + parts.items.size > 0
  says_more = has_thing or not parts.names.is_empty() or parts.is_question
  if parts.loose_half is some(half) {
    if verb is not none or says_more { fail Puzzle.muddled }
    return :half(half)
  }

  if parts.draft(verb) is some(draft) {
    if parts.is_question or not parts.has_shape_of(draft.action) { fail Puzzle.muddled }
    if not parts.is_for_owner(draft) and not parts.needs_unnamed(draft) { return :order(draft) }
  }

  match (verb, parts.names[..], parts.tasks.first()) {
    (some(:ask), [name], _) => :ask(name)
    (some(:look), [name], _) => :examine(name)
    (some(:look | :ask), [], some(task)) => :explain(task)
    (some(:wait | :ready | :goodbye | :quit), _, _) if says_more => fail Puzzle.muddled
    (some(:go), [_, _, ..], some(_)) => fail Puzzle.muddled  // One goes, and another does the task.
    (some(bare), _, _) => :bare(bare)
    (none, [name], _) if not has_thing => if parts.is_question {
      :examine(name)
    } else {
      :name(name)
    }
    else => fail Puzzle.muddled
  }
}

fn Parts.draft(self, verb: Verb?) -> Draft? {
  if @tasks.first() is some(task) {
    // These verbs can be part of a task, as in "fetch the deeds".
    is_task = verb is none | some(:go | :fetch | :give)
    return if is_task and @all_belong_to(task) { @solo(:perform(task)) } else { none }
  }

  match verb {
    none | some(:go) if @items.is_empty() => @solo(:go(try @rooms.first()))
    some(_) if not @rooms.is_empty() => none
    some(:sneeze) if @items.is_empty() => @duet(:sneeze)
    some(:give) => {
      gift = try @duet(:give(try @items.first()))
      if gift.target is none { none } else { Draft { ..gift, owner: @gift_owner } }
    }
    some(:fetch) => @duet(:fetch(try @items.first()))
    else => none
  }
}

fn Parts.all_belong_to(self, task: Task) -> Bool {
  @rooms.all(room => room == task.room)
    and @items.all(item => item == task.tool or (item is :teapot and task is :safe))
}

fn Parts.solo(self, action: Action) -> Draft? {
  if @names.size > 1 { none } else { Draft { action, actor: @names.first() } }
}

fn Parts.duet(self, action: Action) -> Draft? {
  match @names[..] {
    [] => Draft { action }
    [actor] if @roles.first() is some(:addressed | :called) => Draft { action, actor }
    [target] => Draft { action, target }
    [actor, target] => Draft { action, actor, target }
    else => none
  }
}

// Whether the one who would get the thing was only named to say whose it is.
fn Parts.is_for_owner(self, draft: Draft) -> Bool {
  match draft.action {
    :give(_) => @owners.has(@names.size - 1)
    :fetch(_) => draft.actor is not none and @owners.has(0)
    :perform(_) | :go(_) | :sneeze => false
  }
}

// Whether someone who isn't named has a part in the order. That's all right for the one who is to
// do it, since the narrator then asks who.
fn Parts.needs_unnamed(self, draft: Draft) -> Bool {
  @unnamed.any(role => match (draft.action, role) {
    (:perform(_) | :go(_), :recipient | :source) => false  // go to THE HALL
    (:perform(_) | :go(_), _) | (_, :addressed) => draft.actor is not none
    else => true
  })
}

// A draft takes its names in the order they came, which is right only for these shapes of line.
fn Parts.has_shape_of(self, action: Action) -> Bool {
  match (action, @roles[..]) {
    (:go(_), _) if @is_from_room => false
    (_, [] | [:addressed | :called]) => true
    (:go(_), [:object]) => true
    (:sneeze | :give(_), [:object | :recipient] | [:object, :recipient]) => true
    (:sneeze | :give(_), [:addressed, :object | :called | :recipient]) => true
    (:sneeze, [:object, :object] | [:addressed, :partner]) => true
    (:fetch(_), [:source] | [:addressed, :source]) => true
    else => false
  }
}
