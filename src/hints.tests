import ./names
import ./parser

test "an order that's put into words reads back as the same order" (
  sneezers: List<Body>,
  order: Order,
) {
  var house = Household()
  for sneezer in sneezers { house.sneeze(sneezer) }
  command = parser.parse(spoken(house, order))
  match order {
    :wait => expect command == :bare(:wait)
    :let_in => expect command == :bare(:ready)
    :show_out => expect command == :bare(:goodbye)
    else => expect command is :order(draft) and names.resolve(house, none, draft) == order
  }
}

test "a hint names the head and the body that a task takes" {
  var page = Page()
  give(edit page, Game(1))
  expect page.lines == [
    "To unblock the chimney takes Aunt Maud's head on Pip's body. Try:",
    "  PIP'S BODY, UNBLOCK THE CHIMNEY",
  ]
}

test "the last hint doesn't warn of a sneeze that won't come" {
  var page = Page(), game = Game(2)
  for _ in 0..29 { _ = game.play(:wait) }
  give(edit page, game)
  expect not page.lines[0].contains("about to sneeze")
}

test "on Thursday, a hint may be to dodge the net, or to wait" {
  (seed, reason, order) = each(
    (0, " is about to be netted. Try:", ", GO TO THE PARLOUR"),
    (11, "The net is in the way, and he can't hold it for ever. Try:", "  WAIT"),
  )
  var game = Game(seed, :thursday), is_given = false
  while not game.is_over() {
    var page = Page()
    give(edit page, game)
    if page.lines[0].ends_with(reason) and page.lines[1].ends_with(order) { is_given = true }
    _ = game.play(advice.advise(game).order)
  }

  expect is_given
}
