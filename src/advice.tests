import ./marks

test "advice is never refused" (seed: Int, blunders: List<Order>) {
  var game = Game(seed)
  for order in blunders {
    if not game.is_over() {
      _ = game.play(order) catch _ { [] }
    }
  }

  while not game.is_over() { _ = game.play(advise(game).order) }
}

test "full marks can be had, and end the game" {
  var game = Game(1)
  while not game.is_over() { _ = game.play(advise(game).order) }
  expect marks.total(game) == 100 and game.turn < 30
}

test "a chore that's done during tea earns half marks" {
  var game = Game(1)
  _ = game.play(:let_in)
  while not game.house.done.has(:chimney) {
    _ = game.play(step_toward(game.house, :chimney, Pair { head: :maud, body: :pip }))
  }

  expect marks.for_task(game, :chimney) == 5 and marks.for_task(game, :range) == 0
}
