// Thursday as a player meets it, in typed lines.
import ./agenda { Task }
import ./cast { Body, Head, Pair }
import ./game { Game }
import ./session { Session }

// A slash parts the lines that are typed. This returns the reply to the last of them.
fn Session.hear_all(edit self, lines: Str) -> Text {
  var reply = ""
  for line in lines.split('/') {
    reply = @reply(line).lines.join(" ").words().list().join(" ")
  }

  reply
}

// The first Thursday with these chores and without those, which opens with that pair if one is
// given.
fn thursday(listed: [Task], unlisted: [Task], pair: Pair? = none) -> Session {
  for seed in 0..1000 {
    house = Game(seed, :thursday).house
    if listed.all(task => house.agenda.has(task))
        and not unlisted.any(task => house.agenda.has(task))
        and (if pair is some(wanted) { house.pair(wanted.body) == wanted } else { true }) {
      return Session(seed, :thursday)
    }
  }

  panic("no seed gives such a Thursday")
}

const grimble_on_cook = Pair { head: :grimble, body: :cook }

test "the boiler waits for the drain, if that's on the list" {
  var session = thursday([:boiler, :drain], [], grimble_on_cook)
  expect session.hear_all("grimble-on-cook, bleed the boiler")
    .ends_with("Somebody must clear the drain first.")
}

test "a chore that's off the list holds nothing up, and is refused at no cost" {
  var session = thursday([:boiler], [:drain], grimble_on_cook)
  expect session.hear_all(each("clear the drain", "pip b, clear the drain"))
    .ends_with("not on today's list.")
  expect session.hear_all("look").contains("3:00")
  expect session.hear_all("grimble-on-cook, bleed the boiler").contains("takes the fourth valve")
  expect session.hear_all("ready / goodbye").contains("Chores...................... 10 ")
}

test "with no range on the list, the cake doesn't wait for the chimney" {
  var session = thursday([:cake, :chimney], [:range], Pair { head: :cook, body: :colonel })
  expect session.hear_all("cook-on-colonel, bake the cake").contains("advances on the batter")
}

test "with no safe, Cook's body has the teapot, and nobody talks of the parrot" {
  var session = thursday([], [:safe])
  expect session.hear_all("look").contains("Cook (heatproof) kitchen teapot")
  secrets = session.hear_all("ask")
  expect not secrets.contains("parrot") and not secrets.contains("combination")
  expect session.hear_all("look at the safe").starts_with("That has been seen to")
  expect session.hear_all(
    "ready / wait / wait / maud b sneeze maud h / maud, fetch the teapot / maud, pour the tea"
  ).starts_with("Aunt Maud pours from the silver pot")
}

test "with the safe, the teapot is in it" {
  var session = thursday([:safe], [])
  expect session.hear_all("maud b, fetch the teapot") == "The teapot is still in the safe."
}
