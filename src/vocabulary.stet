// The words that the narrator understands.
import ./agenda { Task }
import ./cast { Head, Item, Room }

pub table Verb | words: Str {
  go           | "go walk run move send"
  sneeze       | "sneeze sniff swap atishoo achoo"
  give         | "give hand pass lend"
  fetch        | "fetch take get borrow"
  wait         | "wait z"
  ready        | "ready"
  goodbye      | "goodbye"
  ask          | "ask talk know knows"
  teach        | "teach explain"
  look         | "look l who examine x inventory i pockets status"
  list         | "list tasks chores todo time score"
  hint         | "hint"
  help         | "help"
  bless        | "bless gesundheit"
  quit         | "quit q exit"
}

pub table Half | words: Str {
  head         | "head h 1"
  body         | "body b 2"
}

// THEY are whoever was last given an order.
pub type Person = member(Head) | they

// The words that join the others up. The lexer spells a pause of any length ",".
pub table Small | words: Str {
  at            | "at"
  to            | "to"
  on            | "on"
  with_         | "with"
  from          | "from"
  of            | "of"
  in_           | "in"
  into          | "into"
  up            | "up"
  down          | "down"
  and_          | "and"
  pause         | ","
  weak_verb     | "have make open tell"
  questioning   | "about does is what"
  pepper        | "pepper"
  filler        | "a an heads her his please you"
}

// The last three aren't in the dictionary. The lexer finds them.
pub type Word =
  | verb(Verb)
  | person(Person)
  | half(Half)
  | task_noun(Task)
  | task_verb(Task)
  | room(Room)
  | item(Item)
  | small(Small)
  | unnamed     // HER or HIS by itself
  | possessive  // the 'S before a thing
  | unknown(Text)

// A member's names, and the common nouns that also mean them.
table member_words(head: Head) -> (Str, Str) {
  :maud    => ("maud mauds", "aunt auntie")
  :colonel => ("colonel colonels col", "")
  :grimble => ("grimble grimbles", "butler")
  :cook    => ("cook cooks", "")
  :pip     => ("pip pips", "boy")
}

// A task's nouns, and its verbs.
table task_words(task: Task) -> (Str, Str) {
  :chimney    => ("chimney flue", "unblock sweep climb")
  :range      => ("range stove oven fire", "light")
  :cake       => ("cake seed", "bake")
  :parrot     => ("parrot bird", "silence hush")
  :safe       => ("safe", "crack")
  :still      => ("still gin", "hide")
  :clock      => ("clock", "mend")
  :portrait   => ("portrait", "hang")
  :piano      => ("piano", "empty")
  :shell      => ("shell", "defuse")
  :drain      => ("drain", "clear")
  :boiler     => ("boiler", "bleed")
  :tea        => ("tea", "pour")
  :armchair   => ("armchair chair", "free")
  :deeds      => ("deeds", "produce")
  :crumpets   => ("crumpets crumpet", "toast")
  :spectacles => ("spectacles glasses ferret", "rescue")
}

table item_words(item: Item) -> Str {
  :handkerchief => "handkerchief hanky hankie"
  :matches      => "matches match"
  :keys         => "keys key"
  :toffee       => "toffee"
  :teapot       => "teapot pot silver"
}

fn synonyms() -> List<(Word, Text)> {
  var all: List<(Word, Text)> = [(:person(:they), "they them")]
  for small in Small.all { all.push((:small(small), small.words)) }
  for verb in Verb.all { all.push((:verb(verb), verb.words)) }
  for half in Half.all { all.push((:half(half), half.words)) }
  for room in Room.all { all.push((:room(room), room.name)) }
  for item in Item.all { all.push((:item(item), item_words(item))) }
  for head in Head.all {
    (names, nouns) = member_words(head)
    all.push((:person(:member(head)), "{names} {nouns}"))
  }

  for task in Task.all {
    (nouns, verbs) = task_words(task)
    all.extend([(:task_noun(task), nouns), (:task_verb(task), verbs)])
  }

  all
}

fn make_dictionary() -> Map<Text, Word> {
  var meanings = Map<Text, Word>()
  for (word, spellings) in synonyms() {
    for spelling in spellings.words() { meanings[spelling] = word }
  }

  meanings
}

const dictionary = make_dictionary()

pub fn meaning(spelling: Str) -> Word? { dictionary.get(spelling) }

// Whether a word can follow HER or HIS, as in "her keys" and "his aunt".
pub fn is_noun(spelling: Str) -> Bool {
  match meaning(spelling) {
    some(:half(_) | :room(_) | :item(_) | :task_noun(_) | :small(:pepper)) => true
    some(:person(:member(head))) => member_words(head).1.words().has(spelling)
    else => false
  }
}

// Of the words for ASK, only these make a question of any line that they're in.
pub fn is_knowing(spelling: Str) -> Bool { spelling is "know" | "knows" }

test "no spelling has two meanings" {
  expect dictionary.size == synonyms().sum(((_, all)) => all.words().count())
}
