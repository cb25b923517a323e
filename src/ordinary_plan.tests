import ./marks

test "a chore that's done during tea earns half marks" {
  var game = Game(1)
  _ = game.play(:let_in)
  while not game.house.done.has(:chimney) {
    _ = game.play(step_toward(game.house, :chimney, Pair { head: :maud, body: :pip }))
  }

  expect marks.for_task(game, :chimney) == 5 and marks.for_task(game, :range) == 0
}
