import ./agenda { Day }
import ./afternoons { Stretch }

test "advice is never refused" (seed: Int, day: Day, blunders: List<Order>) {
  var game = Game(seed, day)
  for order in blunders {
    if not game.is_over() {
      _ = game.play(order) catch _ { [] }
    }
  }

  while not game.is_over() { _ = game.play(advise(game).order) }
}

test "full marks can be had, and end the game" {
  var game = Game(1)
  while not game.is_over() { _ = game.play(advise(game).order) }
  expect marks.total(game) == 100 and game.turn < 30
}

test "a sneeze that the adviser warns of would come" (
  seed: Int,
  day: Day,
  stretches: List<Stretch>,
) {
  var game = afternoons.unfinished(seed, day, stretches)
  while not game.is_over() {
    is_warned = advise(game).aim is :stifling
    events = game.play(:wait)
    if is_warned { expect events.any(event => event is :sneezed(_)) }
  }
}

test "no last order earns more than the one that's advised" (
  seed: Int,
  day: Day,
  stretches: List<Stretch>,
  others: List<Order>,
) {
  for start in afternoons.states(seed, day, stretches).last_items(3) {
    var game = copy start
    while game.turn < 29 and not game.is_over() { _ = game.play(:wait) }
    if game.is_over() { continue }
    var advised = copy game
    _ = advised.play(advise(game).order)
    for order in others {
      var other = copy game
      _ = other.play(order) catch _ { continue }
      expect marks.total(other) <= marks.total(advised)
    }
  }
}

// Each moment of tea in a drawn game. The player lets the Inspector in, ready or not, blunders
// about, and then waits.
fn teatimes(seed: Int, day: Day, stretches: [Stretch], blunders: [Order]) -> List<Game> {
  var all = afternoons.states(seed, day, stretches)
  var game = afternoons.unfinished(seed, day, stretches)
  for order in [Order.let_in] + blunders + List.filled(10, Order.wait) {
    if game.is_over() or order is :show_out { continue }
    _ = game.play(order) catch _ { continue }
    all.push(game)
  }

  all.filter(state => state.is_teatime() and not state.is_over())
}

fn marks_at_goodbye(take game: Game) -> Int {
  if not game.is_over() { _ = game.play(:show_out) }
  marks.total(game)
}

test "following the advice during tea ends with no less than GOODBYE at any point" (
  seed: Int,
  day: Day,
  stretches: List<Stretch>,
  blunders: List<Order>,
) {
  for start in teatimes(seed, day, stretches, blunders) {
    var game = copy start, most = marks_at_goodbye(start)
    while not game.is_over() {
      most = max(most, marks_at_goodbye(game))
      _ = game.play(advise(game).order)
    }

    expect marks.total(game) >= most
  }
}

// This doesn't use the adviser's own list of orders, which it checks.
fn every_order() -> List<Order> {
  var all: List<Order> = [:wait, :let_in, :show_out]
  for body in Body.all {
    all.push(:sneeze(body))
    for task in Task.all { all.push(:perform(body, task)) }
    for room in Room.all { all.push(:go(body, room)) }
    for item in Item.all { all.push(:fetch(body, item)) }
    for other in Body.all {
      all.push(:sneeze_at(body, other))
      for item in Item.all {
        all.extend([:give(body, item, other), :fetch_from(body, item, other)])
      }
    }
  }

  all
}

test "GOODBYE is advised only if no order before it would earn more" (
  seed: Int,
  day: Day,
  stretches: List<Stretch>,
  blunders: List<Order>,
) {
  for game in teatimes(seed, day, stretches, blunders) {
    if advise(game).order is not :show_out { continue }
    for order in every_order() {
      var other = copy game
      _ = other.play(order) catch _ { continue }
      expect marks_at_goodbye(other) <= marks_at_goodbye(game)
    }
  }
}

fn after_each_order(game: Game) -> List<Game> {
  var all = List<Game>()
  if game.is_over() { return all }
  for order in every_order() {
    var next = copy game
    _ = next.play(order) catch _ { continue }
    all.push(next)
  }

  all
}

// Drawn games seldom end near the pass mark, but those that start late often do.
test "following the advice after a late start fails only if no two orders at tea would pass" {
  var game = Game(each(36..40), each(Day.all)), teatime = List<Game>()
  for _ in 0..12 { _ = game.play(:wait) }
  while not game.is_over() {
    if game.is_teatime() { teatime.push(game) }
    _ = game.play(advise(game).order)
  }

  expect marks.total(game) >= 60 or teatime.flat_map(after_each_order).all(next => {
    marks.total(next) < 60 and after_each_order(next).all(last => marks.total(last) < 60)
  })
}

test "following the advice from the start passes, whatever the seed" (seed: Int, day: Day) {
  var game = Game(seed, day)
  while not game.is_over() { _ = game.play(advise(game).order) }
  expect marks.total(game) >= 60
}

test "what the adviser says of the net is so" (seed: Int, stretches: List<Stretch>) {
  for game in afternoons.states(seed, :thursday, stretches) {
    if game.is_over() { break }
    aim = advise(game).aim
    if aim is :dodging(pair) { expect game.preview(:wait)?.netted == pair.body }
    if aim is :sitting_out { expect game.netted is not none }
  }
}
