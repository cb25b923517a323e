import ./marks
import ./names
import ./parser
import ./session { Session, game_of }
import ./typing { Hinted, after_typing, follow_hints, hear }

test "an order that's put into words reads back as the same order" (
  sneezers: List<Body>,
  order: Order,
) {
  var house = Household()
  for sneezer in sneezers { house.sneeze(sneezer) }
  command = parser.parse(spoken(house, order))
  match order {
    :wait => expect command == :bare(:wait)
    :let_in => expect command == :bare(:ready)
    :show_out => expect command == :bare(:goodbye)
    else => expect command is :order(draft) and names.resolve(house, none, draft) == order
  }
}

test "a hint names the head and the body that a task takes" {
  var page = Page()
  give(edit page, Game(1))
  expect page.lines == [
    "To unblock the chimney takes Aunt Maud's head on Pip's body. Try:",
    "  PIP'S BODY, UNBLOCK THE CHIMNEY",
  ]
}

test "the last hint doesn't warn of a sneeze that won't come" {
  var page = Page(), game = Game(2)
  for _ in 0..29 { _ = game.play(:wait) }
  give(edit page, game)
  expect not page.lines[0].contains("about to sneeze")
}

test "on Thursday, a hint may be to dodge the net, or to wait" {
  (seed, reason, order) = each(
    (0, " is about to be netted. Try:", ", GO TO THE PARLOUR"),
    (11, "The net is in the way, and he can't hold it for ever. Try:", "  WAIT"),
  )
  var game = Game(seed, :thursday), is_given = false
  while not game.is_over() {
    var page = Page()
    give(edit page, game)
    if page.lines[0].ends_with(reason) and page.lines[1].ends_with(order) { is_given = true }
    _ = game.play(advice.advise(game).order)
  }

  expect is_given
}

test "typing what the hints say plays a whole game" {
  var session = Session(1)
  Hinted { hints, ending } = follow_hints(edit session)
  expect hints.get("3:36")
    == "Aunt Maud's head ought to be on its own shoulders. Try: PIP'S BODY, SNEEZE AT MAUD'S BODY"
  expect hints.get("4:03")
    == "Cook's head is about to sneeze during tea. Try: COOK, FETCH THE HANDKERCHIEF"
  expect hints.size == 23 and marks.total(game_of(session)) == 100
  expect ending.contains("A MODEL HOUSEHOLD")
}

test "Thursday's hints send for the handkerchief too" {
  var session = Session(1, :thursday)
  hints = follow_hints(edit session).hints
  expect hints.get("4:15")
    == "The Colonel's head is about to sneeze during tea. Try: COLONEL, FETCH THE HANDKERCHIEF"
  expect hints.size == 25 and marks.total(game_of(session)) == 97
}

test "hints scrape a pass after a late start" {
  var session = after_typing(38, "wait / ".repeat(12), :thursday)
  hints = follow_hints(edit session).hints
  expect hints.get("4:15")
    == "Time is short, but this order and one more would pass. Try: "
      + "MAUD, GIVE THE HANDKERCHIEF TO COOK"
  expect hints.get("4:18")?.ends_with("POUR THE TEA") == true
  expect hints.get("4:21")?.ends_with("MAKE THE CRUMPETS") == true
  expect hints.get("4:24")?.ends_with("GOODBYE") == true
  expect marks.total(game_of(session)) == 69
}

test "hints don't turn a pass into a failure" {
  var session = after_typing(
    6,
    "pip b chimney / colonel b fetch keys / colonel b sneeze cook b / cook b fetch matches / "
      + "cook b range / maud b sneeze colonel b / colonel b go parlour / cook b sneeze colonel b / "
      + "colonel b cake / ready / wait / wait / colonel b armchair / grimble b fetch keys / "
      + "grimble b deeds / cook b crumpets / pip b spectacles / grimble b go study",
  )
  expect hear(edit session, "look").contains("4:24") and marks.total(game_of(session)) == 60
  expect session.reply("hint").lines
    == ["The rest isn't worth the time that's left. Try:", "  GOODBYE"]
  expect follow_hints(edit session).ending.contains("PASSED")
}

test "a hint doesn't give up on a game that two orders would pass" {
  var session = after_typing(
    38,
    "wait / ".repeat(12)
      + "pip b sneeze maud b / maud b shell / grimble b fetch toffee / grimble b parrot / "
      + "grimble b sneeze maud b / maud b safe / grimble b sneeze cook b / cook b fetch matches / "
      + "cook b range / pip spectacles / colonel armchair / grimble deeds / cook b sneeze maud b",
    :thursday,
  )
  expect hear(edit session, "look").contains("4:15") and marks.total(game_of(session)) == 59
  expect not hear(edit session, "hint").contains("GOODBYE")
  expect follow_hints(edit session).ending.contains("PASSED")
}

test "hints make something of a tea that nothing is ready for" {
  (lines, least) = each(("ready / wait / wait / wait / wait", 8), ("ready", 21))
  var session = after_typing(1, lines)
  _ = follow_hints(edit session)
  expect marks.total(game_of(session)) >= least
}
