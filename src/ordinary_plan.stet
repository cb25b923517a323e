// The ordinary day has time to take the tasks as they come, starting with any whose pair is
// together.
import ./agenda { Task }
import ./cast { Body, Pair }
import ./game { Game, Order, last_turn }
import ./household { Household }
import ./steps { Advice, pair_for, step_to_join }

pub fn next_step(game: Game) -> Advice {
  proved require game.turn < last_turn

  claim game.allows(result.order)

  house = game.house
  tickled = house.body_under(game.tickled)
  if game.is_teatime()
      and game.orders_until_sneeze() == 1
      and house.holder(:handkerchief) != tickled {
    return Advice { aim: :stifling, order: :fetch(tickled, :handkerchief) }
  }

  open = Task.all.filter_map(task => pair_for(game, task).map(pair => (task, pair)))
  nearest = open.min_by(((_, pair)) => house.head_on(pair.body) != pair.head)
  if nearest is some((task, pair)) {
    return Advice { aim: :task(task, pair), order: step_toward(house, task, pair) }
  }

  if Body.all.first_where(body => not house.pair(body).is_matched()) is some(body) {
    return Advice { aim: :reunion(body.owner), order: step_to_join(house, body.owner, body) }
  }

  Advice { aim: :nothing_left, order: if game.is_teatime() { :show_out } else { :let_in } }
}

fn step_toward(house: Household, task: Task, pair: Pair) -> Order {
  if house.pair(pair.body) != pair { return step_to_join(house, pair.head, pair.body) }
  if task.tool is some(tool) and house.holder(tool) != pair.body { return :fetch(pair.body, tool) }
  :perform(pair.body, task)
}
