// Follows the advice through every opening shuffle and every run of tickles, on either day.
//
// Thursday has 420 lists, and its advice takes longer to work out. So its search takes two
// shortcuts, in `after_round` and `is_settled`, and is otherwise the ordinary day's.
import random
import ./advice
import ./afternoons { Stretch }
import ./agenda { Agenda, Day, Task, every_list }
import ./cast { Body, Head }
import ./game { Game, generator_that_tickles, opening_with, with_generator, with_tickled }
import ./household { Household }
import ./marks

test "following the advice passes, after every opening shuffle and every run of tickles" {
  set_time_limit(120s)
  expect_advice_to_pass(:ordinary, Agenda.ordinary())
}

// slow/every_list.sh does this for all 420 lists. These are two of the hardest.
test "following the advice passes on Thursday, after every opening shuffle and every run of tickles" {
  set_time_limit(120s)
  chores: List<Task> = each(
    [:range, :cake, :still, :shell, :drain, :boiler],
    [:range, :parrot, :safe, :still, :piano, :drain],
  )
  agenda = every_list().first_where(list => chores.all(task => list.has(task)))
    else panic("any list can come up")
  expect_advice_to_pass(:thursday, agenda)
}

test "the openings that are searched are the ones that seeds give" {
  var seeded = List<Household>()
  for seed in 0..2000 { seeded.push_unique(Game(seed).house) }
  searched = every_opening(Agenda.ordinary())
  expect seeded.size == searched.size and seeded.all(house => searched.has(house))
}

test "before tea, advice doesn't depend on a tickle that the board doesn't show" (
  seed: Int,
  stretches: List<Stretch>,
  other_seed: Int,
) {
  for game in afternoons.states(seed, :thursday, stretches) {
    if game.is_teatime() { break }
    expect advice.advise(game) == advice.advise(with_generator(game, random.new(other_seed)))
  }
}

// The games go forward a round at a time, and those that come to the same state are merged.
fn expect_advice_to_pass(day: Day, agenda: Agenda) {
  generators = Head.all.map(generator_that_tickles)
  var games = every_opening(agenda)
    .flat_map(house => Head.all.map(tickled => opening_with(day, house, tickled)))
  while not games.is_empty() {
    var next = Map<Text, Game>()
    for start in games {
      for game in take after_round(start, generators) {
        if is_settled(game) {
          expect marks.total(game) >= 60
        } else {
          next[fingerprint(game)] = game
        }
      }
    }

    games = next.values()
  }
}

fn every_opening(agenda: Agenda) -> List<Household> {
  var reached: List<Household> = [Household(agenda)], at = 0
  while at < reached.size {
    for sneezer in Body.all {
      var house = copy reached[at]
      if house.matched_count() > 0 { house.sneeze(sneezer) }
      reached.push_unique(house)
    }

    at += 1
  }

  // There are 44 ways to give five people the wrong heads. The two that put every head two places
  // from home can only be reached through another, and the opening sneezes stop there.
  openings = reached.filter(house => house.matched_count() == 0)
  expect openings.size == 42
  openings
}

// Where a round can leave the game, for each nose that may tickle next. The adviser looks ahead, so
// that nose has to come from the game's own generator.
fn after_round(start: Game, generators: [random.Rng]) -> List<Game> {
  // Before tea the advice doesn't depend on that nose, as a test above shows, so one round will do.
  if start.day is :thursday and not start.is_teatime() {
    (game, has_sneezed) = play_round(start)
    return if has_sneezed { Head.all.map(tickled => with_tickled(game, tickled)) } else { [game] }
  }

  // The round that begins at 22 has the last tickle, so the nose that's drawn next never sneezes.
  generators.first_items(if start.turn < 22 { 5 } else { 1 })
    .map(rng => play_round(with_generator(start, rng)).0)
}

// Plays until the next tickle or the start of tea, and says whether it reached a tickle.
fn play_round(take game: Game) -> (Game, Bool) {
  was_teatime = game.is_teatime()
  var has_sneezed = false
  while not has_sneezed and game.is_teatime() == was_teatime and not is_settled(game) {
    has_sneezed = game.orders_until_sneeze() == 1
    _ = game.play(advice.advise(game).order)
  }

  (game, has_sneezed)
}

// Thursday stops at 60, since it's proved that following advice at tea never ends with less.
fn is_settled(game: Game) -> Bool {
  game.is_over() or (game.day is :thursday and game.is_teatime() and marks.total(game) >= 60)
}

// All that can differ between two games of one search, apart from their generators.
fn fingerprint(game: Game) -> Text {
  people = Body.all.map(
    body => (game.house.head_on(body), game.house.room_of(body), game.house.pockets(body))
  )
  held = Body.all.filter(body => game.netted == body)
  listeners = Head.all.filter(head => game.house.knows(head, :combination))
  progress = Task.all.map(task => (game.house.done.has(task), game.done_in_time.has(task)))
  "{game.turn} {game.tickled} {game.sneezes_seen} {game.catches} {held} {people} {listeners} {progress}"
}
