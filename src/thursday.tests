// Thursday as a player meets it, in typed lines.
import ./agenda { Task }
import ./cast { Pair }
import ./game { Game }
import ./scenes
import ./session { Session }
import ./typing { Hinted, follow_hints, hear }

// The first Thursday with these chores and without those, which opens with that pair if one is
// given.
fn thursday(listed: [Task], unlisted: [Task], pair: Pair? = none) -> Session {
  for seed in 0..1000 {
    house = Game(seed, :thursday).house
    if listed.all(task => house.agenda.has(task))
        and not unlisted.any(task => house.agenda.has(task))
        and (if pair is some(wanted) { house.pair(wanted.body) == wanted } else { true }) {
      return Session(seed, :thursday)
    }
  }

  panic("no seed gives such a Thursday")
}

const grimble_on_cook = Pair { head: :grimble, body: :cook }

test "the boiler waits for the drain, if that's on the list" {
  var session = thursday([:boiler, :drain], [], grimble_on_cook)
  expect hear(edit session, "grimble-on-cook, bleed the boiler")
    .ends_with("Somebody must clear the drain first.")
}

test "a chore that's off the list holds nothing up, and is refused at no cost" {
  var session = thursday([:boiler], [:drain], grimble_on_cook)
  expect hear(edit session, each("clear the drain", "pip b, clear the drain"))
    .ends_with("not on today's list.")
  expect hear(edit session, "look").contains("3:00")
  expect hear(edit session, "grimble-on-cook, bleed the boiler").contains("takes the fourth valve")
  expect hear(edit session, "ready / goodbye").contains("Chores......................  10 ")
}

test "with no range on the list, the cake doesn't wait for the chimney" {
  var session = thursday([:cake, :chimney], [:range], Pair { head: :cook, body: :colonel })
  expect hear(edit session, "cook-on-colonel, bake the cake").contains("advances on the batter")
}

test "with no safe, Cook's body has the teapot, and nobody talks of the parrot" {
  var session = thursday([], [:safe])
  expect hear(edit session, "look").contains("Cook (heatproof)  kitchen  teapot")
  secrets = hear(edit session, "ask")
  expect not secrets.contains("parrot") and not secrets.contains("combination")
  expect hear(edit session, "look at the safe").starts_with("That has been seen to")
  expect hear(
    edit session,
    "ready / wait / wait / maud b sneeze maud h / maud, fetch the teapot / maud, pour the tea",
  ).starts_with("Aunt Maud pours from the silver pot")
}

test "with the safe, the teapot is in it" {
  var session = thursday([:safe], [])
  expect hear(edit session, "maud b, fetch the teapot") == "The teapot is still in the safe."
}

fn waits(count: Size) -> Text { List.filled(count, "wait").join(" / ") }

test "the colleague searches four rooms, and holds each catch until the next" {
  var session = Session(1, :thursday)
  expect session.opening().lines.has("The study will be searched in 4 orders.")
  expect hear(edit session, waits(4)).contains("searches the study, and finds nobody")

  eighth = hear(edit session, waits(4))
  expect eighth.contains("searches the hall. SWISH! Grimble-on-Colonel is in the net")
  expect eighth.contains("Cook     Grimble (tall)    hall")
    and not eighth.contains("Cook-on-Grimble")
  expect hear(edit session, waits(2)).contains("Cook-on-Colonel is in the net.")

  twelfth = hear(edit session, waits(2))
  expect twelfth.contains("lets Cook-on-Colonel out of the net")
  expect twelfth.contains("searches the kitchen. SWISH! Pip-on-Cook is in the net")
  expect hear(edit session, waits(4))
    .contains("searches the cellar. SWISH! Colonel-on-Pip is in the net")

  twentieth = hear(edit session, waits(4))
  expect twentieth.contains("-on-Pip out of the net")
    and twentieth.contains("leaves by the back door")
  expect not twentieth.contains("is in the net")
}

test "a body is let go the moment that its own head lands on it" {
  var session = netted_in_study()
  reply = hear(edit session, "pip b sneeze colonel b")
  expect reply.contains("The Colonel's head is home again.")
    and reply.contains("has to let go of the net")
  expect not reply.contains("is in the net")
  expect hear(edit session, "colonel, go to the hall")
    .starts_with("The Colonel marches to the hall.")
}

test "READY skips a search that's due at once, and empties the net" {
  var session = Session(1, :thursday)
  reply = hear(edit session, "{waits(11)} / ready")
  expect reply.contains("lets Cook-on-Colonel out of the net") and reply.contains("FOUR O'CLOCK")
  expect not reply.contains("search") and not reply.contains("is in the net")
}

test "the ordinary day has no search" {
  var session = Session(1)
  for _ in 0..20 {
    reply = hear(edit session, "wait")
    expect not reply.contains("search") and not reply.contains("Lunge")
  }
}

// Grimble-on-Colonel has walked into the first search.
fn netted_in_study() -> Session {
  var session = Session(1, :thursday)
  expect hear(edit session, "{waits(3)} / colonel b go study")
    .contains("Grimble-on-Colonel is in the net.")
  session
}

test "a netted body can only sneeze, but its pockets can be reached" {
  var session = netted_in_study()
  for line in [
    "colonel b go hall",
    "colonel b fetch keys",
    "colonel b sneeze cook b",
    "give the matches to maud",
  ] {
    expect hear(edit session, line)
      == "Grimble-on-Colonel is in the net, and can do nothing but SNEEZE, at nobody."
  }

  expect hear(edit session, "look").contains("3:12")
  fetched = hear(edit session, "cook b fetch matches")
  expect fetched.contains("Grimble-on-Colonel hands the matches to Pip-on-Cook.")
  expect fetched.contains("makes a delivery to the Colonel's body")

  sneezed = hear(edit session, "colonel b sneeze")
  expect sneezed.contains("Pip      Colonel (strong)  study")
  expect sneezed.contains("3:18") and sneezed.contains("Pip-on-Colonel is in the net.")
}

test "a task that's refused for the net says what else is in the way" {
  task = each(Task.all)
  line = "colonel b, {scenes.errand(task)}"
  var netted = netted_in_study(), free = Session(1, :thursday)
  _ = hear(edit free, waits(3))
  refusal = hear(edit netted, line)
  unhindered = hear(edit free, line)
  expect refusal
    == "Grimble-on-Colonel is in the net, and can do nothing but SNEEZE, at nobody. {unhindered}"
  expect hear(edit netted, "look").contains("3:12")
}

test "a netted body loses its turn at a habit" {
  var session = Session(1, :thursday)
  board = hear(edit session, waits(18))
  expect board.contains("-on-Pip is in the net.")
  expect not board.contains("restless") and not board.contains("searched")
  expect hear(edit session, "maud, go to the hall").contains("Pip (small)       cellar")
}

test "each catch costs three marks, however soon it's let go" {
  (lines, heads, net, total) = each(
    ("{waits(20)} / goodbye", 6, -9, -3),
    (
      "{waits(3)} / colonel b go study / pip b sneeze colonel b / colonel go hall / ready / goodbye",
      6,
      -3,
      3,
    ),
    ("{waits(3)} / ready / goodbye", 3, 0, 3),
  )
  var session = Session(1, :thursday)
  report = hear(edit session, lines).replace(".", "").words().list().join(" ")
  expect report.contains(
    "Heads, correctly worn {heads} Sneezes, witnessed 0 Bodies, netted {net} TOTAL, out of 100 {total} "
  )
  expect report.contains("CONDEMNED Two visits") and not report.contains("--thursday")
}

test "the report complains of just the day's chores, the requests and the wrong heads" {
  var session = Session(1, :thursday)
  expect not hear(edit session, "{waits(3)} / ready").contains("search")
  report = hear(edit session, "goodbye")
  expect report.count("ITEM: ") == 6 + 5 + 4 and report.count("ITEM: Met ") == 4
}

test "Thursday's HELP adds its rules to the others" {
  var session = Session(1, :thursday)
  help = session.reply("help").lines
  expect help.has("These take no time.") and help.all(line => line.size <= 78)
  expect help.join(" ").contains("Each catch costs 3 marks")
}

test "the ordinary day mentions Thursday in HELP and after the report, and never the net" {
  var session = Session(1)
  for line in ["help", "ready", "goodbye"] {
    lines = session.reply(line).lines
    expect lines.find_where(each => each.contains("--thursday"))
      == if line == "ready" { none } else { some(lines.size - 1) }
    expect not lines.any(each => each.contains(" net"))
  }
}

test "typing what the hints say passes, and ends the game early if all is done" {
  var endings = List<Text>()
  for seed in 0..20 {
    var session = Session(seed, :thursday)
    Hinted { hints, ending } = follow_hints(edit session)
    expect ["PASSED.", "COMMENDED.", "A MODEL HOUSEHOLD."].any(verdict => ending.contains(verdict))
    if ending.contains("out of 100........... 100") and hints.size < 30 { endings.push(ending) }
  }

  expect endings.any(ending => ending.contains("He can't think why he came twice"))
}
