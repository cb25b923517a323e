// The ordinary day has time to take the tasks as they come. One whose pair is together goes first.
import ./agenda { Task }
import ./cast { Body, Pair }
import ./game { Game, Order, last_turn }
import ./household { Household }
import ./steps { Advice, pair_for, ways_to_join }

pub fn next_step(game: Game) -> Advice {
  proved require game.day is :ordinary and game.turn < last_turn

  claim game.allows(result.order)

  if steps.stifling(game) is some(advice) { return advice }

  house = game.house
  open = Task.all.filter_map(task => pair_for(game, task).map(pair => (task, pair)))
  nearest = open.min_by(((_, pair)) => house.head_on(pair.body) != pair.head)
  if nearest is some((task, pair)) {
    return Advice { aim: :task(task, pair), order: step_toward(house, task, pair) }
  }

  for body in Body.all {
    if ways_to_join(house, Pair { head: body.owner, body })[..] is [order, ..] {
      return Advice { aim: :reunion(body.owner), order }
    }
  }

  steps.nothing_left(game)
}

fn step_toward(house: Household, task: Task, pair: Pair) -> Order {
  if ways_to_join(house, pair)[..] is [order, ..] { return order }
  if task.tool is some(tool) and house.holder(tool) != pair.body { return :fetch(pair.body, tool) }
  :perform(pair.body, task)
}
