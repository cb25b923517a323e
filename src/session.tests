// The conversation as a whole. Each topic has a file of its own: answers, asking, gifts, hints,
// they, thursday and wordings.
import ./afternoons { Stretch }
import ./agenda { Task }
import ./scenes
import ./sentences { Mention, Query, Sentence }
import ./typing { hear }

// A session keeps these to itself, so other modules' tests see them through here.
pub fn game_of(session: Session) -> read Game { session.game }
pub fn they_of(session: Session) -> Pair? { session.they }

// A conversation that begins partway through a drawn game.
pub fn partway(seed: Int, day: Day, stretches: [Stretch]) -> Session {
  Session { game: afternoons.unfinished(seed, day, stretches) }
}

// Says the line, and answers whatever the narrator asks about it.
pub fn insist(edit session: Session, line: Str) {
  _ = session.reply(line)
  while session.pending is some((_, question)) {
    _ = session.reply(if question is :who { "cook's body" } else { "body" })
  }
}

test "what HELP says takes no time takes none" {
  (line, expected) = each(
    ("look", "POCKETS"),
    ("list", "[ ] bake the cake"),
    ("ask", "Pip's head knows"),
    ("ask cook", "Cook's head knows"),
    ("look at cook", "it goes back to the kitchen"),
    ("look at the safe", "It takes nimble fingers, and a head that knows the combination"),
    ("hint", "Try:"),
    ("help", "These take no time."),
    ("quit", "You slip out"),
  )
  var session = Session(1)
  expect hear(edit session, line).contains(expected)
  expect session.game.turn == 0 and session.game.house == Game(1).house
}

test "Thursday's extra chores are refused on the ordinary day" {
  errand = scenes.errand(each(Task.clock, :portrait, :piano, :shell, :drain, :boiler))
  var session = Session(1)
  expect hear(edit session, each("pip b, ", "") + errand).ends_with("is not on today's list.")
  expect session.pending is none and hear(edit session, "look").contains("3:00")
  expect not hear(edit session, "list").contains(errand)
  expect hear(edit session, "ask about {errand}").starts_with("That has been seen to")
}

test "a drawn line gets just the questions that it needs, and then does what it says" (
  seed: Int,
  day: Day,
  said: List<Sentence>,
) {
  // The twin is handed each order with no words in between.
  var session = Session(seed, day), twin = Session(seed, day)
  for sentence in said {
    if session.is_over() { break }
    house = twin.game.house
    var reply = session.reply(sentence.line(house)), expected = Page()
    for (question, answer) in sentence.questions(house) {
      expect reply.lines[0] == question
      reply = session.reply(answer)
    }

    if sentence.needless_chore(house) is some(task) {
      narrator.refuse(edit expected, :not_today(task))
    } else {
      twin.play(edit expected, sentence.order())
    }

    expect reply.lines == expected.lines
    expect session.game.house == twin.game.house and session.game.turn == twin.game.turn
  }
}

test "a roundabout line does what it says, or else nothing" (
  seed: Int,
  day: Day,
  sentence: Sentence,
  bystander: Mention,
) {
  var twin = Session(seed, day), expected = Page()
  house = copy twin.game.house
  twin.play(edit expected, sentence.order())
  for line in sentence.roundabout_lines(house, bystander) {
    var session = Session(seed, day)
    var reply = session.reply(line)
    for (question, answer) in sentence.questions(house) {
      if reply.lines[0] == question { reply = session.reply(answer) }
    }

    expect session.game.turn == 0 or reply.lines == expected.lines
  }
}

test "no order is carried out once it's made into a question" (
  seed: Int,
  day: Day,
  sentence: Sentence,
  query: Query,
  place: u8,
) {
  house = Game(seed, day).house
  for line in [sentence.line(house), "wait", "ready", "quit"] {
    var session = Session(seed, day)
    insist(edit session, query.put_into(line, place))
    expect session.game.turn == 0 and not session.is_over()
  }
}

type Babble =
  | cook
  | pip
  | maud
  | they
  | head
  | body
  | of
  | on
  | sneeze
  | give
  | fetch
  | go
  | ask
  | look
  | hint
  | wait
  | ready
  | keys
  | teapot
  | hall
  | chimney
  | tea
  | zzz

test "any babble gets a reply that fits the screen" (
  seed: Int,
  day: Day,
  lines: List<List<Babble>>,
) {
  var session = Session(seed, day)
  for words in lines {
    if session.is_over() { break }
    reply = session.reply(words.map(word => word.name).join(" "))
    expect reply.lines.is_empty() == words.is_empty()
    expect reply.lines.all(line => line.size <= 78)
  }
}

test "any text gets a reply that's safe to print" (line: Text) {
  var session = Session(1)
  expect not session.reply(line).lines.join(" ").chars.any(char => char.is_unsafe_to_print())
}
