import ./afternoons { Stretch }
import ./marks

test "advice is never refused" (seed: Int, blunders: List<Order>) {
  var game = Game(seed)
  for order in blunders {
    if not game.is_over() {
      _ = game.play(order) catch _ { [] }
    }
  }

  while not game.is_over() { _ = game.play(advise(game).order) }
}

test "full marks can be had, and end the game" {
  var game = Game(1)
  while not game.is_over() { _ = game.play(advise(game).order) }
  expect marks.total(game) == 100 and game.turn < 30
}

test "a chore that's done during tea earns half marks" {
  var game = Game(1)
  _ = game.play(:let_in)
  while not game.house.done.has(:chimney) {
    _ = game.play(step_toward(game.house, :chimney, Pair { head: :maud, body: :pip }))
  }

  expect marks.for_task(game, :chimney) == 5 and marks.for_task(game, :range) == 0
}

test "a sneeze that the adviser warns of would come" (seed: Int, stretches: List<Stretch>) {
  var game = afternoons.unfinished(seed, stretches)
  while not game.is_over() {
    is_warned = advise(game).aim is :stifling
    events = game.play(:wait)
    if is_warned { expect events.any(event => event is :sneezed(_)) }
  }
}

test "no last order earns more than the one that's advised" (
  seed: Int,
  stretches: List<Stretch>,
  others: List<Order>,
) {
  for start in afternoons.states(seed, stretches).last_items(3) {
    var game = copy start
    while game.turn < 29 and not game.is_over() { _ = game.play(:wait) }
    if game.is_over() { continue }
    var advised = copy game
    _ = advised.play(advise(game).order)
    for order in others {
      var other = copy game
      _ = other.play(order) catch _ { continue }
      expect marks.total(other) <= marks.total(advised)
    }
  }
}
