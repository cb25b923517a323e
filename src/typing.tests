// Typed games, for other modules' tests.
import ./agenda { Day }
import ./session { Session }

// Types each of these lines, which a slash parts, and returns the last reply as one line.
pub fn hear(edit session: Session, lines: Str) -> Text {
  var reply = ""
  for line in lines.split('/') { reply = session.reply(line).lines.join(" ") }
  reply
}

// A fresh game, once it has heard these lines.
pub fn after_typing(seed: Int, lines: Str, day: Day = :ordinary) -> Session {
  var session = Session(seed, day)
  _ = hear(edit session, lines)
  session
}

// What a fresh game with --seed 1 says to the last of these lines.
pub fn last_reply(lines: Str, day: Day = :ordinary) -> Text {
  var session = Session(1, day)
  hear(edit session, lines)
}

// The time on the board, such as "3:00".
pub fn clock(take session: Session) -> Text {
  board = session.reply("look").lines
  line = board.first_where(each => each.contains(" until ")) else panic("the board has a clock")
  line.cut(',').0
}

// Each hint that was followed, by the time that it was given, and the reply to the last order.
pub data Hinted { hints: Map<Text, Text> = Map(), ending: Text = "" }

// Types what each hint says until the game is over.
pub fn follow_hints(edit session: Session) -> Hinted {
  var played = Hinted {}
  while not session.is_over() {
    time = clock(session)
    expect not played.hints.has(time) and played.hints.size < 30
    hint = session.reply("hint").lines
    played.hints[time] = hint.map(line => line.trim()).join(" ")
    played.ending = hear(edit session, hint.last() else panic("a hint isn't empty"))
  }

  played
}

pub const blank_looks = "Five heads look blank. One plain order at a time, please, or try HELP."
