import ./agenda { Task }
import ./scenes

fn Session.hear(edit self, line: Str) -> Text { @reply(line).lines.join(" ") }

test "an unclear name is asked about, and nothing happens until the answer" {
  var session = Session(1)
  expect session.hear("cook, go to the parlour").starts_with("Which half of Cook do you mean?")
  expect session.hear("bdoy").contains("not used in this house")
  expect session.hear("cook").starts_with("Which half of Cook")
  expect session.game.turn == 0
  _ = session.hear(each("body", "2", "cook's body"))
  expect session.game.turn == 1 and session.game.house.room_of(:cook) == :parlour
}

test "an order to nobody asks who, and then which half" {
  var session = Session(1)
  expect session.hear("open the safe") == "Who is to do that?"
  expect session.hear("maud").starts_with("Which half of Aunt Maud")
  expect session.hear("body").contains("The KNOWLEDGE is missing")
}

test "an answer that names a pair is taken only if there is such a pair" {
  var session = Session(1)
  _ = session.hear("cook, sneeze")
  expect session.hear("cook-on-maud") == "Cook's head isn't on Aunt Maud's body. Do keep up."
  expect session.game.turn == 0
  _ = session.hear("cook, sneeze")
  expect session.hear("cook-on-grimble").starts_with("Cook-on-Grimble takes a long, dutiful sniff.")
}

test "another command drops the question" {
  var session = Session(1)
  for line in ["cook, sneeze", "list", "head"] { _ = session.hear(line) }
  expect session.game.turn == 0
}

test "each task can be ordered in the words of the list" {
  task = each(Task.all)
  expect parser.parse(scenes.errand(task)) == :order(Draft { action: :perform(task) })
}

type Babble =
  | cook
  | pip
  | maud
  | head
  | body
  | of
  | on
  | sneeze
  | give
  | fetch
  | go
  | ask
  | look
  | hint
  | wait
  | ready
  | keys
  | teapot
  | hall
  | chimney
  | tea
  | zzz

test "any babble gets a reply that fits the screen" (seed: Int, lines: List<List<Babble>>) {
  var session = Session(seed)
  for words in lines {
    if session.is_over() { break }
    reply = session.reply(words.map(word => word.name).join(" "))
    expect reply.lines.is_empty() == words.is_empty()
    expect reply.lines.all(line => line.size <= 78)
  }
}

test "any text gets a reply that's safe to print" (line: Text) {
  var session = Session(1)
  expect not session.hear(line).char_list().any(char => char.is_unsafe_to_print())
}

test "typing what the hints say plays a whole game" {
  var session = Session(1), last_reply = ""
  while not session.is_over() {
    suggestion = session.reply("hint").lines.last() else panic("a hint isn't empty")
    last_reply = session.hear(suggestion)
  }

  expect last_reply.contains("A MODEL HOUSEHOLD")
}
