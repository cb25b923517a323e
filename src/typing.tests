// Typed games, for other modules' tests.
import ./agenda { Day }
import ./session { Session }

// Types each of these lines, which a slash parts, and returns the last reply as one line.
pub fn hear(edit session: Session, lines: Str) -> Text {
  var reply = ""
  for line in lines.split('/') { reply = session.reply(line).lines.join(" ") }
  reply
}

// A fresh game, once it has heard these lines.
pub fn after_typing(seed: Int, lines: Str, day: Day = :ordinary) -> Session {
  var session = Session(seed, day)
  _ = hear(edit session, lines)
  session
}

// What a fresh game with --seed 1 says to the last of these lines.
pub fn last_reply(lines: Str, day: Day = :ordinary) -> Text {
  var session = Session(1, day)
  hear(edit session, lines)
}

// Each hint that was followed, as one line, and the reply to the last order.
pub data Hinted { hints: List<Text> = [], ending: Text = "" }

// Types what each hint says until the game is over.
pub fn follow_hints(edit session: Session) -> Hinted {
  var played = Hinted {}
  while not session.is_over() {
    hint = session.reply("hint").lines
    played.hints.push(hint.map(line => line.trim()).join(" "))
    played.ending = hear(edit session, hint.last() else panic("a hint isn't empty"))
    expect played.hints.size <= 30
  }

  played
}

pub const blank_looks = "Five heads look blank. One plain order at a time, please, or try HELP."
