// A sensible next order, for a player who is stuck. Its plan is made a step at a time, so a player
// who plans further ahead can do better.
import ./agenda { Task, prerequisite }
import ./cast { Body, Head, Item, Pair, Room }
import ./game { Game, Order, last_turn }
import ./household { Household }
import ./marks
import ./net

pub type Aim =
  | task(Task, Pair)
  | reunion(Head)
  | stifling
  | dodging(Pair)
  | sitting_out
  | nothing_left
  | quick_marks
  | scraping_through
  | out_of_time
  | last_order

pub data Advice { aim: Aim, order: Order }

pub fn advise(game: Game) -> Advice {
  proved require not game.is_over()

  claim game.allows(result.order)
  claim if result.order is :show_out {
    every other: Order { earns_at_most(game, other, marks.total(game)) }
  }

  // GOODBYE is never advised if it would fail and two more orders could pass.
  claim if result.order is :show_out and marks.total(game) < 60 { is_lost_for_two(game) }

  // During tea, marks that are within reach stay within reach.
  claim if game.is_teatime() and game.preview(result.order) returns some(next) {
    every goal: Int {
      if is_within_reach(game, goal) { is_within_reach(next, goal) }
    }
  }

  if game.turn == last_turn - 1 {
    return Advice { aim: :last_order, order: best_before_goodbye(game) }
  }

  if not game.is_teatime() { return next_in_plan(game) }

  peak = peak_of_plan(game)
  if peak < marks.to_pass and shortcut_to_pass(game) is some(shortcut) { return shortcut }

  // The plan may spend marks, so long as there's time for it to win more back.
  if peak > marks.total(game) { return next_in_plan(game) }

  order = best_before_goodbye(game)
  Advice { aim: if order is :show_out { :out_of_time } else { :quick_marks }, order }
}

// Nothing calls this. It's here for its claims, which hold from every moment of tea, and so from
// each hint along the way.
pub fn marks_by_following_hints(start: Game) -> Int {
  proved require start.is_teatime()

  claim result >= marks.total(start)
  claim result >= 60 or is_lost_for_two(start)

  var game = copy start
  while not game.is_over() {
    invariant game.is_teatime() and is_within_reach(game, marks.total(start))
    invariant is_lost_for_two(start) or is_within_reach(game, 60)

    game = game.preview(advise(game).order) else panic("advice is never refused")
  }

  marks.total(game)
}

// Whether GOODBYE would fail, both now and after any one order.
spec fn is_lost_for_one(game: Game) -> Bool {
  marks.total(game) < 60
    and (game.is_over() or every order: Order { earns_at_most(game, order, 59) })
}

// Whether GOODBYE would fail, both now and after any one or two orders.
spec fn is_lost_for_two(game: Game) -> Bool {
  marks.total(game) < 60
    and (game.is_over() or every order: Order {
      if game.preview(order) returns some(next) { is_lost_for_one(next) }
    })
}

spec fn is_within_reach(game: Game, goal: Int) -> Bool {
  plan_reaches(game, goal) or (goal <= 60 and not is_lost_for_two(game))
}

// Whether GOODBYE would give that many marks, now or after some of the plan's steps.
spec fn plan_reaches(game: Game, goal: Int) -> Bool {
  decreases 30 - game.turn

  marks.total(game) >= goal
    or (not game.is_over()
      and game.preview(next_in_plan(game).order) is some(next)
      and plan_reaches(next, goal))
}

// The most that GOODBYE would give, now or after any number of the plan's steps.
fn peak_of_plan(game: Game) -> Int {
  claim every goal: Int { plan_reaches(game, goal) == (goal <= result) }

  if game.is_over() { return marks.total(game) }
  next = game.preview(next_in_plan(game).order) else panic("the plan is never refused")
  max(marks.total(game), peak_of_plan(next))
}

spec fn earns_at_most(game: Game, order: Order, most: Int) -> Bool {
  if game.preview(order) returns some(next) { marks.total(next) <= most }
}

// The order that would pass a failing game, or else the first of the two that would pass it best.
fn shortcut_to_pass(game: Game) -> Advice? {
  proved require game.is_teatime() and not game.is_over() and marks.total(game) < 60

  claim if result is none { is_lost_for_two(game) }
  claim if result is some(found) { game.allows(found.order) and found.order is not :show_out }
  claim if result is some(found) and game.preview(found.order) returns some(next) {
    not is_lost_for_one(next)
  }

  if most_after_one(game) >= marks.to_pass {
    return Advice { aim: :quick_marks, order: best_before_goodbye(game) }
  }

  var best: Order? = none, most = marks.to_pass - 1
  orders = orders_at_tea()
  for at, order in orders {
    invariant match best {
      some(first) => game.allows(first)
        and first is not :show_out
        and most >= 60
        and if game.preview(first) returns some(next) { not is_lost_for_one(next) }
      none => most == 59 and every other in orders[..at] {
        if game.preview(other) returns some(next) { is_lost_for_one(next) }
      }
    }

    earned = most_after_one(game.preview(order) else continue)
    if earned > most { (best, most) = (order, earned) }
  }

  prove every other: Order {
    if game.allows(other) { other is :show_out or orders.has(other) }
  }

  Advice { aim: :scraping_through, order: try best }
}

// The most that GOODBYE would give, now or after any one order.
fn most_after_one(game: Game) -> Int {
  proved require game.is_teatime()

  claim (result < 60) == is_lost_for_one(game)

  if game.is_over() { return marks.total(game) }
  marks.total(game.preview(best_before_goodbye(game)) else panic("the best order is never refused"))
}

// The order after which GOODBYE would give most, or GOODBYE itself if none would add to the marks.
fn best_before_goodbye(game: Game) -> Order {
  proved require game.is_teatime() and not game.is_over()

  claim game.allows(result)
  claim if game.preview(result) returns some(next) {
    marks.total(next) >= marks.total(game)
      and every other: Order { earns_at_most(game, other, marks.total(next)) }
  }

  var best = Order.show_out, most = marks.total(game)
  orders = orders_at_tea()
  for at, order in orders {
    invariant every other in orders[..at] { earns_at_most(game, other, most) }
    invariant if game.preview(best) returns some(next) { marks.total(next) == most }

    earned = marks.total(game.preview(order) else continue)
    if earned > most { (best, most) = (order, earned) }
  }

  prove every other: Order {
    if game.allows(other) { other is :show_out or orders.has(other) }
  }

  prove earns_at_most(game, :show_out, most)
  best
}

fn orders_at_tea() -> List<Order> { [Order.wait] + Body.all.flat_map(orders_for) }

// Even a walk or a gift can earn marks, by changing who is caught by the tickle that follows it.
fn orders_for(body: Body) -> List<Order> {
  claim every order: Order {
    if order.actor() == body and order != :sneeze_at(body, body) { result.has(order) }
  }

  var orders = Task.all.map(task => Order.perform(body, task))
  for other in Body.all {
    orders.push(if other == body { :sneeze(body) } else { :sneeze_at(body, other) })
  }

  for room in Room.all { orders.push(:go(body, room)) }
  for item in Item.all {
    orders.push(:fetch(body, item))
    for other in Body.all {
      orders.extend([:give(body, item, other), :fetch_from(body, item, other)])
    }
  }

  orders
}

// The plan is to get every task done and then every head home, however long that takes.
fn next_in_plan(game: Game) -> Advice {
  proved require game.turn < last_turn

  claim game.allows(result.order)

  if game.day is :thursday { return most_promising(game) }

  house = game.house
  tickled = house.body_under(game.tickled)
  if game.is_teatime()
      and game.orders_until_sneeze() == 1
      and house.holder(:handkerchief) != tickled {
    return Advice { aim: :stifling, order: :fetch(tickled, :handkerchief) }
  }

  open = Task.all.filter_map(task => pair_for(game, task).map(pair => (task, pair)))
  nearest = open.min_by(((_, pair)) => house.head_on(pair.body) != pair.head)
  if nearest is some((task, pair)) {
    return Advice { aim: :task(task, pair), order: step_toward(house, task, pair) }
  }

  if Body.all.first_where(body => not house.pair(body).is_matched()) is some(body) {
    return Advice { aim: :reunion(body.owner), order: step_to_join(house, body.owner, body) }
  }

  Advice { aim: :nothing_left, order: if game.is_teatime() { :show_out } else { :let_in } }
}

// Whether the pair could do the task now, once it was put together and given the tool.
spec fn could_do(game: Game, pair: Pair, task: Task) -> Bool {
  house = game.house
  house.is_to_do(task)
    and (task.kind is :chore or game.is_teatime())
    and house.knows(pair.head, task.fact)
    and pair.body.ability == task.ability
    and (if prerequisite(task) is some(first) { not house.is_to_do(first) } else { true })
    and (if task.tool is some(tool) { house.holder(tool) is not none } else { true })
}

// The pair that could do a task, or none if it isn't to do or has to wait for something else.
fn pair_for(game: Game, task: Task) -> Pair? {
  claim if result is some(found) { could_do(game, found, task) }

  house = game.house
  if not house.is_to_do(task) or (task.kind is :request and not game.is_teatime()) { return none }
  if prerequisite(task) is some(first) and house.is_to_do(first) { return none }
  if task.tool is some(tool) and house.holder(tool) is none { return none }
  body = try Body.all.first_where(each => each.ability == task.ability)
  if house.knows(house.head_on(body), task.fact) { return house.pair(body) }
  Pair { head: try Head.all.first_where(head => house.knows(head, task.fact)), body }
}

fn step_toward(house: Household, task: Task, pair: Pair) -> Order {
  if house.pair(pair.body) != pair { return step_to_join(house, pair.head, pair.body) }
  if task.tool is some(tool) and house.holder(tool) != pair.body { return :fetch(pair.body, tool) }
  :perform(pair.body, task)
}

// A sneeze that lands the head on the body, or else a retreat from the crowd that's in the way.
fn step_to_join(house: Household, head: Head, body: Body) -> Order {
  proved require house.head_on(body) != head

  claim never panics
  claim (result is :sneeze_at(one, other) and one != other)
    or (result is :go(walker, to) and house.room_of(walker) != to)

  // With no room empty, everyone is alone, so the first trial is a plain swap.
  spec is_full = every room: Room { Body.all.any(each => house.room_of(each) == room) }
  prove if is_full { house.is_alone(body) }

  carrier = house.body_under(head)
  for (sneezer, target) in [(carrier, body), (body, carrier)] {
    if after_sneeze_at(house, sneezer, target).head_on(body) == head {
      return :sneeze_at(sneezer, target)
    }
  }

  prove not house.is_alone(body)
  empty = Room.all.first_where(room => Body.all.all(each => house.room_of(each) != room))
  :go(body, empty else panic("five bodies with a crowd among them leave one of five rooms empty"))
}

fn after_sneeze_at(house: Household, sneezer: Body, target: Body) -> Household {
  var trial = copy house
  trial.walk(sneezer, house.room_of(target))
  trial.sneeze(sneezer)
  trial
}

// Thursday leaves no time to take the tasks as they come. So each useful order is tried out, along
// with the tickle, habit or search that the board forecasts after it.
fn most_promising(game: Game) -> Advice {
  proved require game.turn < last_turn

  claim game.allows(result.order)

  var best = Advice { aim: :sitting_out, order: :wait }, most: Int? = none
  for step in useful_steps(game) {
    worth = prospects(game.preview(step.order) else continue)
    if most is some(top) and top >= worth { continue }
    (best, most) = (step, worth)
  }

  best
}

// Orders that would get on with something, unless they're refused.
fn useful_steps(game: Game) -> List<Advice> {
  house = game.house
  var steps = List<Advice>()
  for task in Task.all {
    pair = pair_for(game, task) else continue
    if game.netted == pair.body { continue }
    var orders = ways_to_join(house, pair) + [:perform(pair.body, task)]
    if task.tool is some(tool) { orders.push(:fetch(pair.body, tool)) }
    for order in orders { steps.push(Advice { aim: :task(task, pair), order }) }
  }

  // Heads go home last, unless that would open the net.
  is_idle = steps.is_empty()
  for body in Body.all {
    if not is_idle and game.netted != body { continue }
    for order in ways_to_join(house, Pair { head: body.owner, body }) {
      steps.push(Advice { aim: :reunion(body.owner), order })
    }
  }

  if game.is_teatime() and game.orders_until_sneeze() == 1 {
    steps.push(Advice {
      aim: :stifling,
      order: :fetch(house.body_under(game.tickled), :handkerchief),
    })
  }

  // The parlour is never searched.
  if game.next_search() is some((room, 1)) and net.quarry(house, room) is some(body) {
    steps.push(Advice { aim: :dodging(house.pair(body)), order: :go(body, :parlour) })
  }

  if steps.is_empty() {
    steps.push(Advice {
      aim: :nothing_left,
      order: if game.is_teatime() { :show_out } else { :let_in },
    })
  }

  steps
}

// It matters who goes to whom, since that decides where they both end up.
fn ways_to_join(house: Household, pair: Pair) -> List<Order> {
  carrier = house.body_under(pair.head)
  if carrier == pair.body { return [] }
  ways = [(carrier, pair.body), (pair.body, carrier)]
    .filter(((sneezer, target)) => after_sneeze_at(house, sneezer, target).pair(pair.body) == pair)
    .map(((sneezer, target)) => Order.sneeze_at(sneezer, target))
  if ways.is_empty() { [step_to_join(house, pair.head, pair.body)] } else { ways }
}

// How well things stand, in about tenths of a mark. A head at home counts for little, since it may
// have to leave again, and the nearest task's delay counts twice. Some lists are passed with little
// to spare, so run slow/every_list.sh after any change to Thursday's plan.
fn prospects(game: Game) -> Int {
  delays = game.house.agenda.tasks()
    .filter(task => game.house.is_to_do(task) and (task.kind is :chore or game.is_teatime()))
    .map(task => delay(game, task))
  sheet = marks.sheet(game)

  // Nothing below can overflow.
  prove delays.size <= 17 and every each in delays { 0 <= each <= 4 }
  prove 0 <= delays.sum() <= 68
  prove 0 <= sheet.chores <= 170 and 0 <= sheet.hospitality <= 170 and 0 <= sheet.heads <= 15
  10 * (sheet.chores + sheet.hospitality + sheet.sneezes + sheet.catches)
    + sheet.heads
    - 10 * ((delays.min() else 0) + delays.sum())
}

// Roughly how many orders it will be until the task can be ordered.
fn delay(game: Game, task: Task) -> Int {
  claim 0 <= result <= 4

  pair = pair_for(game, task) else return 3
  var orders = 0
  if game.house.pair(pair.body) != pair { orders += 1 }
  if task.tool is some(tool) and game.house.holder(tool) != pair.body { orders += 1 }
  if game.netted == pair.body { orders += 2 }
  orders
}
