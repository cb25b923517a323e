// The narrator's two questions, "Who is to do that?" and "Which half?", and what answers them.
import ./afternoons { Stretch }
import ./agenda { Day }
import ./cast { Body }
import ./sentences { Mention, Sentence, Style }
import ./session { Session, game_of, insist, partway, they_of }
import ./typing { after_typing, blank_looks, clock, hear }

test "an unclear name is asked about, and nothing happens until the answer" {
  var session = Session(1)
  expect hear(edit session, "cook, go to the parlour")
    .starts_with("Which half of Cook do you mean?")
  expect hear(edit session, "bdoy").contains("not used in this house")
  expect hear(edit session, "cook").starts_with("Which half of Cook")
  expect game_of(session).turn == 0
  _ = hear(edit session, each("body", "2", "cook's body"))
  expect game_of(session).turn == 1 and game_of(session).house.room_of(:cook) == :parlour
}

test "an order to nobody asks who, and then which half" {
  var session = Session(1)
  expect hear(edit session, "open the safe") == "Who is to do that?"
  expect hear(edit session, "maud").starts_with("Which half of Aunt Maud")
  expect hear(edit session, "body").contains("The KNOWLEDGE is missing")
}

test "a giver and a receiver are asked about in turn" {
  var session = Session(1)
  expect hear(edit session, "cook, give the keys to pip").starts_with("Which half of Cook do you")
  expect hear(edit session, "grimble b").starts_with("Which half of Pip do you mean?")
  expect hear(edit session, "cook b").starts_with(
    "Cook-on-Grimble glides to the kitchen. Cook-on-Grimble hands the keys to Pip-on-Cook."
  )
  expect clock(session) == "3:03"
}

test "a half by itself names nobody, and leaves \"Who is to do that?\" open" {
  var session = Session(1)
  expect hear(edit session, "head") == "Whose? There are five of those about."
  expect hear(edit session, "bless you").starts_with("\"Thank you,\" say five heads.")
  expect hear(edit session, "cook, teach pip to bake")
    .starts_with("Nobody here has listened to anybody since 1887.")
  expect hear(edit session, "sneeze") == "Who is to do that?"
  expect hear(edit session, "body") == "Who is to do that?" and clock(session) == "3:00"
  expect hear(edit session, "pip b").starts_with("Maud-on-Pip takes a long, dutiful sniff.")
  expect clock(session) == "3:03"
}

test "\"Which half?\" says where each half really is" (
  seed: Int,
  day: Day,
  stretches: List<Stretch>,
) {
  var session = partway(seed, day, stretches)
  house = game_of(session).house
  for carrier in Body.all {
    member = house.head_on(carrier)
    if member == carrier.owner { continue }
    wearer = house.head_on(member.own_body)
    expect session.reply("{member.name}, sneeze").lines == [
      "Which half of {member.title} do you mean?",
      "  1. The HEAD, on {carrier.owner.title}'s body, in the {house.room_of(carrier).name}",
      "  2. The BODY, under {wearer.title}'s head, in the {house.room_of(member.own_body).name}",
    ]
  }
}

test "either choice can be picked by a clear name" {
  (head, body) = ("Cook-on-Grimble glides to the cellar.", "Pip-on-Cook bustles to the cellar.")
  (answer, expected) = each(
    ("pip-on-cook", body),
    ("pip's head on cook's body", body),
    ("pip h", body),
    ("the head on grimble's body", head),
    ("the head, on grimble's body", head),
    ("grimble b", head),
  )
  var session = after_typing(1, "cook, go to the cellar")
  expect hear(edit session, answer).starts_with(expected) and game_of(session).turn == 1
}

test "any clear name for a choice gets the reply that its number does" (
  seed: Int,
  day: Day,
  first: Sentence,
  sentence: Sentence,
) {
  var session = Session(seed, day)
  insist(edit session, first.line(game_of(session).house))
  house = copy game_of(session).house
  var reply = hear(edit session, sentence.line(house))
  for (_, answer) in sentence.questions(house) {
    for body in Body.all {
      (head, owner) = (house.head_on(body), body.owner)
      number = if reply.contains("1. The HEAD, on {owner.title}'s body") {
        "1"
      } else if reply.contains("2. The BODY, under {head.title}'s head") {
        "2"
      } else {
        continue
      }

      var clear: List<Text> = ["the head on {owner.name}", "the head, on {owner.title}'s body"]
      for style in Style.all {
        if style is not (:head_owner | :body_owner) {
          clear.push(Mention { body, style }.words(house))
        }
      }

      if they_of(session) == house.pair(body) { clear.push("them") }
      if they_of(session)?.head == head { clear.push("they h") }
      for name in clear {
        var named = copy session, numbered = copy session
        expect hear(edit named, name) == hear(edit numbered, number)
        expect hear(edit named, "body") == hear(edit numbered, "body")
      }
    }

    reply = hear(edit session, answer)
  }
}

test "an answer that names a pair is taken only if there is such a pair" {
  var session = Session(1)
  _ = hear(edit session, "cook, sneeze")
  expect hear(edit session, "cook-on-maud") == "Cook's head isn't on Aunt Maud's body. Do keep up."
  expect game_of(session).turn == 0
  _ = hear(edit session, "cook, sneeze")
  expect hear(edit session, "cook-on-grimble")
    .starts_with("Cook-on-Grimble takes a long, dutiful sniff.")
}

test "another pair's name is no answer, and nor is a name after ASK or LOOK" {
  (line, expected) = each(
    ("maud-on-pip", "Aunt Maud's head knows"),
    ("pip", "Pip's head knows"),
    ("ask pip-on-cook", "Pip's head knows"),
    ("look at pip-on-cook", "Pip's head knows"),
  )
  var session = after_typing(1, "cook, go to the cellar")
  expect hear(edit session, line).starts_with(expected) and game_of(session).turn == 0
}

test "a question in return isn't taken for an answer" {
  var session = Session(1)
  _ = hear(edit session, "cook, sneeze")
  _ = hear(edit session, each("what is cook's head?", "what is the body?"))
  expect game_of(session).turn == 0
}

test "an arrow key doesn't pick a half" {
  var session = Session(1)
  expect hear(edit session, "cook\u{1b}[B, go to the cellar") == blank_looks
  _ = hear(edit session, "cook, go to the cellar")
  for keys in ["\u{1b}[B\u{1b}[A", "\u{1b}[B", "\u{1b}[H"] {
    expect hear(edit session, keys) == blank_looks and game_of(session).turn == 0
  }

  expect hear(edit session, "head").starts_with("Cook-on-Grimble glides to the cellar.")
}

test "another command drops the question" {
  var session = Session(1)
  for line in ["cook, sneeze", "list", "head"] { _ = hear(edit session, line) }
  expect game_of(session).turn == 0
}
