// Drawn orders as a player might type them, and what each means. None of this uses the parser, its
// vocabulary or the names module, since it checks them.
import ./agenda { Task }
import ./cast { Body, Item, Room }
import ./game { Order }
import ./household { Household }
import ./scenes

// The ways to refer to a pair.
pub type Style = head_owner | body_owner | head | body | head_of | body_of | hyphens | both_halves
pub data Mention { body: Body, style: Style }

pub type Deed =
  | perform(Task)
  | go(Room)
  | sneeze
  | sneeze_at(Mention)
  | give(Item, Mention)
  | fetch(Item)
  | fetch_from(Item, Mention)

pub type Manner = plain | terse | polite | shouted | to_nobody
pub data Sentence { actor: Mention, deed: Deed, manner: Manner }

pub fn Sentence.order(self) -> Order {
  actor = @actor.body
  match @deed {
    :perform(task) => :perform(actor, task)
    :go(room) => :go(actor, room)
    :sneeze => :sneeze(actor)
    :sneeze_at(target) => :sneeze_at(actor, target.body)
    :give(item, target) => :give(actor, item, target.body)
    :fetch(item) => :fetch(actor, item)
    :fetch_from(item, target) => :fetch_from(actor, item, target.body)
  }
}

// The same deed, with any other actor or target that's given, and everyone named as in
// "cook-on-pip".
pub fn Sentence.recast(self, actor: Body?, target: Body?) -> Sentence {
  deed: Deed = match @deed {
    :sneeze_at(other) => :sneeze_at(in_full(target else other.body))
    :give(item, other) => :give(item, in_full(target else other.body))
    :fetch_from(item, other) => :fetch_from(item, in_full(target else other.body))
    else => @deed
  }

  Sentence { ..self, actor: in_full(actor else @actor.body), deed }
}

fn in_full(body: Body) -> Mention { Mention { body, style: :hyphens } }

// A gift with no giver comes from whoever has the thing, so that isn't asked about.
fn Sentence.is_unaddressed(self) -> Bool { @manner is :to_nobody and @deed is not :give(_, _) }

// A chore that's off the list and ordered of nobody, which is refused without asking who.
pub fn Sentence.needless_chore(self, house: Household) -> Task? {
  if @is_unaddressed() and @deed is :perform(task) and not house.agenda.has(task) {
    task
  } else {
    none
  }
}

pub fn Sentence.line(self, house: Household) -> Text {
  actor = @actor.words(house)
  (long, short) = @deed.words(house)
  if @is_unaddressed() { return long }
  match @manner {
    :plain | :to_nobody => "{actor}, {long}"
    :terse => "{actor} {short}"
    :polite => "Please tell {actor} to {long}."
    :shouted => "{actor}: {long}!".upper_ascii().replace(" ", "  ")
  }
}

// Other ways to say the same thing, which the narrator is free not to understand.
pub fn Sentence.roundabout_lines(self, house: Household, bystander: Mention) -> List<Text> {
  (actor, other) = (@actor.words(house), bystander.words(house))
  (deed, _) = @deed.words(house)
  (head, owner) = (house.head_on(@actor.body), @actor.body.owner)
  [
    "{other}, tell {actor} to {deed}",
    "ask {other} to have {actor} {deed}",
    "{other}, get {actor} to {deed}",
    "get {actor} to {deed}",
    "{deed}, {actor}",
    "{owner.title}'s body with {head.title}'s head, {deed}",
    "{head.title}'s head in {owner.title}'s body, {deed}",
  ]
}

// The questions that the narrator has to ask about the line, in order, each with its answer.
pub fn Sentence.questions(self, house: Household) -> List<(Text, Text)> {
  var all = List<(Text, Text)>()
  if @needless_chore(house) is not none { return all }
  if @is_unaddressed() { all.push(("Who is to do that?", @actor.words(house))) }
  if @actor.question(house) is some(asked) { all.push(asked) }
  if @deed is :sneeze_at(target) | :give(_, target) | :fetch_from(_, target)
      and target.question(house) is some(asked) {
    all.push(asked)
  }

  all
}

fn Deed.words(self, house: Household) -> (Text, Text) {
  match self {
    :perform(task) => (scenes.errand(task), task.name)
    :go(room) => ("go to the {room.name}", room.name)
    :sneeze => ("sniff the pepper", "sneeze")
    :sneeze_at(target) => ("sneeze at {target.words(house)}", "sneeze {target.words(house)}")
    :give(item, target) =>
      ("hand the {item.name} to {target.words(house)}", "give {target.words(house)} {item.name}")
    :fetch(item) => ("fetch the {item.name}", "get {item.name}")
    :fetch_from(item, target) => (
      "take the {item.name} from {target.words(house)}",
      "get {item.name} from {target.words(house)}",
    )
  }
}

pub fn Mention.words(self, house: Household) -> Text {
  (head, owner) = (house.head_on(@body), @body.owner)
  match @style {
    :head_owner => head.title
    :body_owner => owner.name
    :head => "{head.title}'s head"
    :body => "{owner.name} b"
    :head_of => "the head of {head.name}"
    :body_of => "the body of {owner.title}"
    :hyphens => "{head.name}-on-{owner.name}"
    :both_halves => "{head.title}'s head on {owner.title}'s body"
  }
}

fn Mention.question(self, house: Household) -> (Text, Text)? {
  (head, owner) = (house.head_on(@body), @body.owner)
  if head == owner { return none }
  match @style {
    :head_owner => ("Which half of {head.title} do you mean?", "1")
    :body_owner => ("Which half of {owner.title} do you mean?", "{owner.name}'s body")
    else => none
  }
}

// What makes a line a question, wherever in the line it comes.
pub type Query = what | is_ | does | about | know | knows | mark

pub fn Query.put_into(self, line: Str, place: u8) -> Text {
  var words: List<Text> = line.words().map(word => copy word)
  words.insert(
    Int(place) % (words.size + 1),
    if self is :mark { "?" } else { @name.trim_suffix("_") },
  )
  words.join(" ")
}
