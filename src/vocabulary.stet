// The words that the narrator understands.
import unicode
import ./agenda { Task }
import ./cast { Head, Item, Room }

pub table Verb | words: Str {
  go           | "go walk run move send"
  sneeze       | "sneeze sniff swap atishoo achoo"
  give         | "give hand pass lend"
  fetch        | "fetch take get borrow"
  wait         | "wait z"
  ready        | "ready"
  goodbye      | "goodbye"
  ask          | "ask talk know knows"
  teach        | "teach explain"
  look         | "look l who examine x inventory i pockets status"
  list         | "list tasks chores todo time score"
  hint         | "hint"
  help         | "help"
  bless        | "bless gesundheit"
  quit         | "quit q exit"
}

pub table Half | words: Str {
  head         | "head h 1"
  body         | "body b 2"
}

// THEY are whoever was last given an order.
pub type Person = member(Head) | they

pub type Word =
  | verb(Verb)
  | person(Person)
  | half(Half)
  | task(Task)
  | room(Room)
  | item(Item)
  | unnamed  // HER or HIS by itself
  | filler

table member_words(head: Head) -> Str {
  :maud    => "maud mauds aunt auntie"
  :colonel => "colonel colonels col"
  :grimble => "grimble grimbles butler"
  :cook    => "cook cooks"
  :pip     => "pip pips boy"
}

// A task's nouns, and its verbs.
table task_words(task: Task) -> (Str, Str) {
  :chimney    => ("chimney flue", "unblock sweep climb")
  :range      => ("range stove oven fire", "light")
  :cake       => ("cake seed", "bake")
  :parrot     => ("parrot bird", "silence hush")
  :safe       => ("safe", "crack")
  :still      => ("still gin", "hide")
  :clock      => ("clock", "mend")
  :portrait   => ("portrait", "hang")
  :piano      => ("piano", "empty")
  :shell      => ("shell", "defuse")
  :drain      => ("drain", "clear")
  :boiler     => ("boiler", "bleed")
  :tea        => ("tea", "pour")
  :armchair   => ("armchair chair", "free")
  :deeds      => ("deeds", "produce")
  :crumpets   => ("crumpets crumpet", "toast")
  :spectacles => ("spectacles glasses ferret", "rescue")
}

pub fn is_noun_for(task: Task, spelling: Str) -> Bool { task_words(task).0.words().has(spelling) }

table item_words(item: Item) -> Str {
  :handkerchief => "handkerchief hanky hankie"
  :matches      => "matches match"
  :keys         => "keys key"
  :toffee       => "toffee"
  :teapot       => "teapot pot silver"
}

const filler = """
  a about an and at does down from have heads her his in into is make of on open pepper please tell
  to up what with you , 's
  """

// No typed word has brackets.
const unnamed = "(somebody)"

fn synonyms() -> List<(Word, Text)> {
  var all: List<(Word, Text)> = [
    (:filler, filler),
    (:unnamed, unnamed),
    (:person(:they), "they them"),
  ]
  for verb in Verb.all { all.push((:verb(verb), verb.words)) }
  for head in Head.all { all.push((:person(:member(head)), member_words(head))) }
  for half in Half.all { all.push((:half(half), half.words)) }
  for room in Room.all { all.push((:room(room), room.name)) }
  for item in Item.all { all.push((:item(item), item_words(item))) }
  for task in Task.all {
    (nouns, verbs) = task_words(task)
    all.push((:task(task), "{nouns} {verbs}"))
  }

  all
}

fn make_dictionary() -> Map<Text, Word> {
  var meanings = Map<Text, Word>()
  for (word, spellings) in synonyms() {
    for spelling in spellings.words() { meanings[spelling] = word }
  }

  meanings
}

const dictionary = make_dictionary()

pub fn meaning(spelling: Str) -> Word? { dictionary.get(spelling) }

// Each of these would otherwise be read as two people, two things or two orders, or as lacking a
// name.
const phrases = [
  ("aunt maud", "maud"),
  ("auntie maud", "maud"),
  ("grimble butler", "grimble"),
  ("grimble , butler", "grimble"),
  (", on ", "on "),
  ("tea pot", "teapot"),
  ("sniff and sneeze", "sneeze"),
  ("sniff pepper and sneeze", "sneeze"),
  ("sneeze and swap heads", "swap"),
  ("sneeze and swap with", "swap with"),
  ("sneeze to swap", "swap"),
  ("hand on ", "hand "),
  ("pass on ", "pass "),
]

// Anything but a letter or a digit parts two words. A pause of any length is spelled ",".
pub fn spellings(line: Str) -> List<Text> {
  var plain = ""
  for char in unicode.lower(line).chars {
    if char is ',' | ':' | ';' | '.' | '!' {
      plain.add(" , ")
    } else {
      plain.push_char(if unicode.is_letter(char) or char.is_digit() { char } else { ' ' })
    }
  }

  plain = significant(without_please(plain.words().list())).join(" ")
  for (phrase, word) in phrases { plain = plain.replace(phrase, word) }

  words = plain.words().list()
  List.filled_by(words.size, at => if is_heading(words, at) { "go" } else { copy words[at] })
}

// In "Cook, head to the hall" and "they head on down", HEAD is a verb. In "Cook, head on Pip's
// body", it says which half.
fn is_heading(words: [Str], at: Size) -> Bool {
  if words.get(at) != "head" or words.get(at - 1) is not some("," | "they" | "them") {
    return false
  }

  match words.get(at + 1) {
    some("to" | "into" | "in" | "up" | "down") => true
    some("on") =>
      not (words.get(at + 2) is some(next) and meaning(next) is some(:person(_) | :half(_)))
    else => false
  }
}

// Drops PLEASE from each end of a line, along with the pause that parts it from the rest.
fn without_please(words: [Str]) -> List<Str> {
  first = words.find_where(word => word is not ("please" | ",")) else return []
  last = words.find_last_where(word => word is not ("please" | ",")) else return []
  var kept = List<Str>()
  for at, word in words {
    is_outer_pause = word == "," and (at == 0 or at == words.size - 1)
    if first <= at <= last or is_outer_pause { kept.push(word) }
  }

  kept
}

// "The Colonel's" is just "colonel", except straight before a thing, where a word "'s" follows it.
fn significant(words: [Str]) -> List<Text> {
  var kept = List<Text>()
  for at, word in words {
    if word is "her" | "his" and not begins_with_noun(words[at + 1..]) {
      kept.push(unnamed)
    } else if word is not ("s" | "the") {
      kept.push(word)
    }

    if is_possessive(word) and begins_with_thing(words[at + 1..]) { kept.push("'s") }
  }

  kept
}

// The apostrophe may be left out, as in "cooks keys".
fn is_possessive(word: Str) -> Bool {
  word == "s" or (word.ends_with("s") and meaning(word) is some(:person(_)))
}

fn begins_with_thing(words: [Str]) -> Bool {
  words is ["tea", "pot", ..] or (words is [first, ..] and meaning(first) is some(:item(_)))
}

// Whether HER or HIS before these words would say whose, as in "her keys" and "his aunt".
fn begins_with_noun(words: [Str]) -> Bool {
  first = words.first() else return false
  match meaning(first) {
    some(:half(_) | :room(_) | :item(_)) => true
    some(:task(task)) => is_noun_for(task, first)
    else => first is "aunt" | "auntie" | "butler" | "boy" | "pepper"
  }
}

test "no spelling has two meanings" {
  expect dictionary.size == synonyms().sum(((_, all)) => all.words().count())
}
