// Typed lines that could be misread, and what comes of each.
import ./session { Session, game_of }
import ./typing { after_typing, blank_looks, clock, hear }

test "heading somewhere doesn't say which half" {
  var session = Session(1)
  expect hear(edit session, "cook, head to the cellar")
    .starts_with("Which half of Cook do you mean?")
  expect hear(edit session, "body").starts_with("Pip-on-Cook bustles to the cellar.")
}

test "heading on somewhere doesn't say which half" {
  way = each("head on down to the cellar", "head on up to the cellar", "head on into the cellar")
  var session = Session(1), parted = after_typing(1, "grimble b, sneeze")
  expect hear(edit session, "cook, {way}").starts_with("Which half of Cook do you mean?")
  expect hear(edit session, "body").starts_with("Pip-on-Cook bustles to the cellar.")
  expect game_of(session).turn == 1
  expect hear(edit parted, "they {way}").starts_with("Which half of Cook-on-Grimble do you mean?")
}

test "a head that's said to be on a body does say which half" {
  var session = Session(1)
  expect hear(edit session, "cook, head on grimble's body, go to the cellar")
    .starts_with("Cook-on-Grimble glides to the cellar.")
}

test "a half that's said of one person isn't given to another" {
  var session = Session(1)
  _ = hear(
    edit session,
    each("pip's head's body, sneeze at maud", "cook's body, head to maud and sneeze"),
  )
  expect game_of(session).turn == 0
}

test "a name with three people in it is refused" {
  var session = Session(1)
  line = each("cook on pip on grimble, sneeze", "maud's body, sneeze at cook on pip on grimble")
  expect hear(edit session, line).starts_with("Five heads look blank.")
  expect hear(edit session, "look").contains("3:00")
}

test "an order isn't carried out on somebody who wasn't named" {
  (line, expected) = each(
    ("colonel b, sneeze at her", "Say who, and at whom"),
    ("pip b, sneeze at", "Say who, and at whom"),
    ("give the matches to her, pip b", "Say what, and to whom"),
    ("pip b, take the keys from her", "Say who and what"),
  )
  var session = after_typing(1, "cook b, go to the hall")
  expect hear(edit session, line).starts_with(expected) and game_of(session).turn == 1
}

test "HER and HIS can still say whose, and AT needn't lead to a person" {
  (lines, plain) = each(
    ("grimble b, give her keys to pip b", "grimble b, give the keys to pip b"),
    ("cook, go to the cellar / her head", "cook h, go to the cellar"),
    ("pip b, unblock her chimney", "pip b, unblock the chimney"),
    ("pip b, go to his study", "pip b, go to the study"),
    ("pip b, sneeze at his aunt / body", "pip b, sneeze at maud b"),
    ("pip b, sneeze at the pepper", "pip b, sneeze"),
    ("get pip b to fetch her keys", "pip b, fetch the keys"),
    ("tell her to sneeze / pip b", "pip b, sneeze"),
    ("send her to the hall / pip b", "pip b, go to the hall"),
  )
  game = game_of(after_typing(1, lines))
  expect game.turn == 1 and game.house == game_of(after_typing(1, plain)).house
}

test "a question costs nothing, even if it doesn't begin as one" {
  var session = Session(1)
  _ = hear(
    edit session,
    each(
      "cook's body, what is in the cellar?",
      "ask pip's body what is up the chimney",
      "cook's body knows to sneeze",
      "wait, what?",
      "ready?",
    ),
  )
  expect game_of(session).turn == 0
}

test "PLEASE doesn't turn an order into a question, or a question into an order" {
  (line, plain) = each(
    ("please ask pip's body to unblock the chimney", "pip's body, unblock the chimney"),
    ("please, ask pip's body to unblock the chimney", "pip's body, unblock the chimney"),
    ("please ask cook about the cake", "ask cook"),
  )
  var session = Session(1), twin = Session(1)
  expect hear(edit session, line) == hear(edit twin, plain)
    and game_of(session).turn == game_of(twin).turn
}

test "two orders on a line aren't carried out as a third" {
  var session = Session(1)
  joint = each(".", ";", ",", " and")
  expect hear(edit session, "cook b, sneeze{joint} maud b, sneeze.") == blank_looks
  expect game_of(session).turn == 0
  _ = hear(edit session, "pip b, go to the kitchen and unblock the chimney")
  expect game_of(session).turn == 1 and game_of(session).house.done == [:chimney]
}

test "going to the cellar to hide the gin still is one order" {
  var session = after_typing(1, "colonel b, fetch the keys")
  _ = hear(edit session, "colonel b, go to the cellar and hide the gin still")
  expect game_of(session).house.done == [:still] and clock(session) == "3:06"
}

test "a swap of two people is one order" {
  var session = Session(1), twin = Session(1)
  expect hear(edit session, "pip b, sneeze and swap cook b and maud b") == blank_looks
  expect hear(edit session, "swap cook b and maud b")
    == hear(edit twin, "pip-on-cook, sneeze at colonel-on-maud")
  expect game_of(session).turn == 1
}
