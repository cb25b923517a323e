// Drawn games, for other modules' tests.
import ./agenda { Day }
import ./advice
import ./game { Game, Order }

// Random orders seldom get a task done, so each is followed by a few of the adviser's.
pub type Streak = Int where 0 <= it <= 12
pub data Stretch { whim: Order, advised: Streak }

// Every state that the game passes through, from its start.
pub fn states(seed: Int, day: Day, stretches: [Stretch]) -> List<Game> {
  var game = Game(seed, day)
  var all: List<Game> = [game]
  for stretch in stretches {
    for step in 0..=stretch.advised {
      if game.is_over() { return all }
      order = if step == 0 { stretch.whim } else { advice.advise(game).order }
      _ = game.play(order) catch _ { continue }
      all.push(game)
    }
  }

  all
}

// The game at its end, if the player only waits after those stretches.
pub fn finished(seed: Int, day: Day, stretches: [Stretch]) -> Game {
  var game = states(seed, day, stretches).last() else panic("a game has a start")
  while not game.is_over() { _ = game.play(:wait) }
  game
}

// The last state in which there's still an order to give.
pub fn unfinished(seed: Int, day: Day, stretches: [Stretch]) -> Game {
  states(seed, day, stretches).last_where(game => not game.is_over())
    else panic("a game has a start")
}
