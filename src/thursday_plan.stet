// Thursday leaves no time to take the tasks as they come. So each useful order is tried out, along
// with the tickle, habit or search that the board forecasts after it.
import ./agenda { Task }
import ./cast { Body, Pair }
import ./game { Game, last_turn }
import ./marks
import ./net
import ./steps { Advice, pair_for, ways_to_join }

pub fn next_step(game: Game) -> Advice {
  proved require game.turn < last_turn

  claim game.allows(result.order)

  var best = Advice { aim: :sitting_out, order: :wait }, most: Int? = none
  for step in useful_steps(game) {
    worth = prospects(game.preview(step.order) else continue)
    if most is some(top) and top >= worth { continue }
    (best, most) = (step, worth)
  }

  best
}

// Orders that would get on with something, unless they're refused.
fn useful_steps(game: Game) -> List<Advice> {
  house = game.house
  var useful = List<Advice>()
  for task in Task.all {
    pair = pair_for(game, task) else continue
    if game.netted == pair.body { continue }
    var orders = ways_to_join(house, pair) + [:perform(pair.body, task)]
    if task.tool is some(tool) { orders.push(:fetch(pair.body, tool)) }
    for order in orders { useful.push(Advice { aim: :task(task, pair), order }) }
  }

  // Heads go home last, unless that would open the net.
  is_idle = useful.is_empty()
  for body in Body.all {
    if not is_idle and game.netted != body { continue }
    for order in ways_to_join(house, Pair { head: body.owner, body }) {
      useful.push(Advice { aim: :reunion(body.owner), order })
    }
  }

  if steps.stifling(game) is some(advice) { useful.push(advice) }

  // The parlour is never searched.
  if game.next_search() is some((room, 1)) and net.quarry(house, room) is some(body) {
    useful.push(Advice { aim: :dodging(house.pair(body)), order: :go(body, :parlour) })
  }

  if useful.is_empty() { useful.push(steps.nothing_left(game)) }
  useful
}

// How well things stand, in about tenths of a mark. A head at home counts for little, since it may
// have to leave again, and the nearest task's delay counts twice. Some lists are passed with little
// to spare, so run slow/every_list.sh after any change to this plan.
fn prospects(game: Game) -> Int {
  delays = game.house.agenda.tasks()
    .filter(task => game.house.is_to_do(task) and (task.kind is :chore or game.is_teatime()))
    .map(task => delay(game, task))
  sheet = marks.sheet(game)

  // Nothing below can overflow.
  prove delays.size <= 17 and every each in delays { 0 <= each <= 4 }
  prove 0 <= delays.sum() <= 68
  prove 0 <= sheet.chores <= 170 and 0 <= sheet.hospitality <= 170 and 0 <= sheet.heads <= 15
  10 * (sheet.chores + sheet.hospitality + sheet.sneezes + sheet.catches)
    + sheet.heads
    - 10 * ((delays.min() else 0) + delays.sum())
}

// Roughly how many orders it will be until the task can be ordered.
fn delay(game: Game, task: Task) -> Int {
  claim 0 <= result <= 4

  pair = pair_for(game, task) else return 3
  var orders = 0
  if game.house.pair(pair.body) != pair { orders += 1 }
  if task.tool is some(tool) and game.house.holder(tool) != pair.body { orders += 1 }
  if game.netted == pair.body { orders += 2 }
  orders
}
