// Giving and fetching, in typed lines.
import ./agenda { Day }
import ./cast { Body, Item }
import ./game { Game }
import ./sentences { Mention, Sentence, Style }
import ./session { Session, game_of }
import ./typing { clock, hear }

test "a thing is taken only from the one who was named" {
  (source, expected) = each(
    ("pip", "Which half of Pip do you mean?"),
    ("pip's body", "Maud-on-Pip tries every pocket, and finds no keys."),
    ("cook-on-maud", "Cook's head isn't on Aunt Maud's body. Do keep up."),
  )
  var session = Session(1)
  expect hear(edit session, "cook's body, take the keys from {source}").starts_with(expected)
  expect game_of(session).turn == 0
}

test "Cook's keys aren't given to Cook" {
  var session = Session(1)
  line = each("give cook's keys", "grimble's body, give cook's keys", "give cook's body's keys")
  expect hear(edit session, line).starts_with("Say what, and to whom")
  expect hear(edit session, "look").contains("3:00")
    and game_of(session).house.holder(:keys) == :grimble
  reply = hear(edit session, "give cook's body the keys")
  expect reply.contains("hands the keys to Pip-on-Cook") and reply.contains("3:03")
}

test "Pip can give Pip's toffee" {
  var session = Session(1)
  expect hear(edit session, "pip b, give pip's toffee to grimble b").starts_with(
    "Maud-on-Pip scampers to the hall. Maud-on-Pip hands the toffee to Cook-on-Grimble."
  )
  expect game_of(session).turn == 1
}

test "a thing can be passed on" {
  var session = Session(1)
  expect hear(edit session, "pip b, pass the toffee on to cook b").starts_with(
    "Maud-on-Pip scampers to the kitchen. Maud-on-Pip hands the toffee to Pip-on-Cook."
  )
  expect clock(session) == "3:03"
}

test "an order that's refused for the thing's owner costs nothing, and makes nobody THEY" {
  var session = Session(1)
  expect hear(edit session, "pip b, give grimble's keys to cook b")
    .starts_with("Say what, and to whom")
  expect hear(edit session, "pip b, take grimble's keys from grimble b")
    .starts_with("Say who and what")
  expect hear(edit session, "they, sneeze").starts_with("There is no THEY yet.")
  expect clock(session) == "3:00"
}

test "naming a gift's owner changes nothing if that's a half of the giver, and else gets it refused" (
  seed: Int,
  day: Day,
  giver: Mention,
  receiver: Mention,
  item: Item,
) {
  house = Game(seed, day).house
  sentence = Sentence { actor: giver, deed: :give(item, receiver), manner: :plain }
  (someone, other) = (giver.words(house), receiver.words(house))
  for body in Body.all {
    for style in Style.all {
      thing = "{Mention { body, style }.words(house)}'s {item.name}"
      is_givers = body == giver.body
        or (style is :head_owner and house.head_on(body) == giver.body.owner)
        or (style is :body_owner and body.owner == house.head_on(giver.body))
      for line in ["{someone}, give {thing} to {other}", "tell {someone} to hand {other} {thing}"] {
        var session = Session(seed, day), twin = Session(seed, day)
        var reply = hear(edit session, line), expected = hear(edit twin, sentence.line(house))
        for (_, answer) in sentence.questions(house) {
          if reply != expected { break }
          (reply, expected) = (hear(edit session, answer), hear(edit twin, answer))
        }

        if is_givers {
          expect reply == expected
        } else {
          expect reply.starts_with("Say what, and to whom") and game_of(session).turn == 0
        }
      }
    }
  }
}
