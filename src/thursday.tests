// Thursday as a player meets it, in typed lines.
import ./agenda { Task }
import ./cast { Body, Head, Pair }
import ./game { Game }
import ./scenes
import ./session { Session }

// A slash parts the lines that are typed. This returns the reply to the last of them.
fn Session.hear_all(edit self, lines: Str) -> Text {
  var reply = ""
  for line in lines.split('/') {
    reply = @reply(line).lines.join(" ").words().list().join(" ")
  }

  reply
}

// The first Thursday with these chores and without those, which opens with that pair if one is
// given.
fn thursday(listed: [Task], unlisted: [Task], pair: Pair? = none) -> Session {
  for seed in 0..1000 {
    house = Game(seed, :thursday).house
    if listed.all(task => house.agenda.has(task))
        and not unlisted.any(task => house.agenda.has(task))
        and (if pair is some(wanted) { house.pair(wanted.body) == wanted } else { true }) {
      return Session(seed, :thursday)
    }
  }

  panic("no seed gives such a Thursday")
}

const grimble_on_cook = Pair { head: :grimble, body: :cook }

test "the boiler waits for the drain, if that's on the list" {
  var session = thursday([:boiler, :drain], [], grimble_on_cook)
  expect session.hear_all("grimble-on-cook, bleed the boiler")
    .ends_with("Somebody must clear the drain first.")
}

test "a chore that's off the list holds nothing up, and is refused at no cost" {
  var session = thursday([:boiler], [:drain], grimble_on_cook)
  expect session.hear_all(each("clear the drain", "pip b, clear the drain"))
    .ends_with("not on today's list.")
  expect session.hear_all("look").contains("3:00")
  expect session.hear_all("grimble-on-cook, bleed the boiler").contains("takes the fourth valve")
  expect session.hear_all("ready / goodbye").contains("Chores...................... 10 ")
}

test "with no range on the list, the cake doesn't wait for the chimney" {
  var session = thursday([:cake, :chimney], [:range], Pair { head: :cook, body: :colonel })
  expect session.hear_all("cook-on-colonel, bake the cake").contains("advances on the batter")
}

test "with no safe, Cook's body has the teapot, and nobody talks of the parrot" {
  var session = thursday([], [:safe])
  expect session.hear_all("look").contains("Cook (heatproof) kitchen teapot")
  secrets = session.hear_all("ask")
  expect not secrets.contains("parrot") and not secrets.contains("combination")
  expect session.hear_all("look at the safe").starts_with("That has been seen to")
  expect session.hear_all(
    "ready / wait / wait / maud b sneeze maud h / maud, fetch the teapot / maud, pour the tea"
  ).starts_with("Aunt Maud pours from the silver pot")
}

test "with the safe, the teapot is in it" {
  var session = thursday([:safe], [])
  expect session.hear_all("maud b, fetch the teapot") == "The teapot is still in the safe."
}

fn waits(count: Size) -> Text { List.filled(count, "wait").join(" / ") }

test "the colleague searches four rooms, and holds each catch until the next" {
  var session = Session(1, :thursday)
  expect session.opening().lines.has("The study will be searched in 4 orders.")
  expect session.hear_all(waits(4)).contains("searches the study, and finds nobody")

  eighth = session.hear_all(waits(4))
  expect eighth.contains("searches the hall. SWISH! Grimble-on-Colonel is in the net")
  expect eighth.contains("Cook Grimble (tall) hall") and not eighth.contains("Cook-on-Grimble")
  expect session.hear_all(waits(2)).contains("Cook-on-Colonel is in the net.")

  twelfth = session.hear_all(waits(2))
  expect twelfth.contains("lets Cook-on-Colonel out of the net")
  expect twelfth.contains("searches the kitchen. SWISH! Pip-on-Cook is in the net")
  expect session.hear_all(waits(4))
    .contains("searches the cellar. SWISH! Colonel-on-Pip is in the net")

  twentieth = session.hear_all(waits(4))
  expect twentieth.contains("-on-Pip out of the net")
    and twentieth.contains("leaves by the back door")
  expect not twentieth.contains("is in the net")
}

test "a body is let go the moment that its own head lands on it" {
  var session = netted_in_study()
  reply = session.hear_all("pip b sneeze colonel b")
  expect reply.contains("The Colonel's head is home again.")
    and reply.contains("has to let go of the net")
  expect not reply.contains("is in the net")
  expect session.hear_all("colonel, go to the hall").starts_with("The Colonel marches to the hall.")
}

test "READY skips a search that's due at once, and empties the net" {
  var session = Session(1, :thursday)
  reply = session.hear_all("{waits(11)} / ready")
  expect reply.contains("lets Cook-on-Colonel out of the net") and reply.contains("FOUR O'CLOCK")
  expect not reply.contains("search") and not reply.contains("is in the net")
}

test "the ordinary day has no search" {
  var session = Session(1)
  for _ in 0..20 {
    reply = session.hear_all("wait")
    expect not reply.contains("search") and not reply.contains("Lunge")
  }
}

// Grimble-on-Colonel has walked into the first search.
fn netted_in_study() -> Session {
  var session = Session(1, :thursday)
  expect session.hear_all("{waits(3)} / colonel b go study")
    .contains("Grimble-on-Colonel is in the net.")
  session
}

test "a netted body can only sneeze, but its pockets can be reached" {
  var session = netted_in_study()
  for line in [
    "colonel b go hall",
    "colonel b fetch keys",
    "colonel b sneeze cook b",
    "give the matches to maud",
  ] {
    expect session.hear_all(line)
      == "Grimble-on-Colonel is in the net, and can do nothing but SNEEZE, at nobody."
  }

  expect session.hear_all("look").contains("3:12")
  fetched = session.hear_all("cook b fetch matches")
  expect fetched.contains("Grimble-on-Colonel hands the matches to Pip-on-Cook.")
  expect fetched.contains("makes a delivery to the Colonel's body")

  sneezed = session.hear_all("colonel b sneeze")
  expect sneezed.contains("Pip Colonel (strong) study")
  expect sneezed.contains("3:18") and sneezed.contains("Pip-on-Colonel is in the net.")
}

test "a task that's refused for the net says what else is in the way" {
  task = each(Task.all)
  line = "colonel b, {scenes.errand(task)}"
  var netted = netted_in_study(), free = Session(1, :thursday)
  _ = free.hear_all(waits(3))
  refusal = netted.hear_all(line)
  unhindered = free.hear_all(line)
  expect refusal
    == "Grimble-on-Colonel is in the net, and can do nothing but SNEEZE, at nobody. {unhindered}"
  expect netted.hear_all("look").contains("3:12")
}

test "a netted body loses its turn at a habit" {
  var session = Session(1, :thursday)
  board = session.hear_all(waits(18))
  expect board.contains("-on-Pip is in the net.")
  expect not board.contains("restless") and not board.contains("searched")
  expect session.hear_all("maud, go to the hall").contains("Pip (small) cellar")
}

test "each catch costs three marks, however soon it's let go" {
  (lines, heads, net, total) = each(
    ("{waits(20)} / goodbye", 6, -9, -3),
    (
      "{waits(3)} / colonel b go study / pip b sneeze colonel b / colonel go hall / ready / goodbye",
      6,
      -3,
      3,
    ),
    ("{waits(3)} / ready / goodbye", 3, 0, 3),
  )
  var session = Session(1, :thursday)
  report = session.hear_all(lines).replace(".", "")
  expect report.contains(
    "Heads, correctly worn {heads} Sneezes, witnessed 0 Bodies, netted {net} TOTAL, out of 100 {total} "
  )
  expect report.contains("CONDEMNED Two visits") and not report.contains("--thursday")
}

test "the report complains of just the day's chores, the requests and the wrong heads" {
  var session = Session(1, :thursday)
  expect not session.hear_all("{waits(3)} / ready").contains("search")
  report = session.hear_all("goodbye")
  expect report.count("ITEM: ") == 6 + 5 + 4 and report.count("ITEM: Met ") == 4
}

test "Thursday's HELP adds its rules to the others" {
  var session = Session(1, :thursday)
  help = session.reply("help").lines
  expect help.has("These take no time.") and help.all(line => line.size <= 78)
  expect help.join(" ").contains("Each catch costs 3 marks")
}

test "the ordinary day mentions Thursday in HELP and after the report, and never the net" {
  var session = Session(1)
  for line in ["help", "ready", "goodbye"] {
    lines = session.reply(line).lines
    expect lines.find_where(each => each.contains("--thursday"))
      == if line == "ready" { none } else { some(lines.size - 1) }
    expect not lines.any(each => each.contains(" net"))
  }
}

test "typing what the hints say passes, and ends the game early if all is done" {
  var endings = List<Text>()
  for seed in 0..20 {
    var session = Session(seed, :thursday), reply = "", orders = 0
    while not session.is_over() {
      reply = session.hear_all(session.reply("hint").lines.last() else panic("a hint isn't empty"))
      orders += 1
      expect orders <= 30
    }

    expect ["PASSED.", "COMMENDED.", "A MODEL HOUSEHOLD."].any(verdict => reply.contains(verdict))
    if reply.contains("out of 100........... 100") and orders < 30 { endings.push(reply) }
  }

  expect endings.any(ending => ending.contains("He can't think why he came twice"))
}
