// A sensible next order, for a player who is stuck. It's the next step of the day's plan, unless a
// look ahead at tea finds that the plan won't pay. The plan is made a step at a time, so a player
// who plans further ahead can do better.
//
// The claims write out the pass mark that HELP promises, 60, and the 59 that just fails. That way
// they check `marks.to_pass`, and a slip in it can't change them too.
import ./agenda { Task }
import ./cast { Body, Item, Room }
import ./game { Game, Order, last_turn }
import ./marks
import ./ordinary_plan
import ./steps { Advice }
import ./thursday_plan

pub fn advise(game: Game) -> Advice {
  proved require not game.is_over()

  claim game.allows(result.order)
  claim if result.order is :show_out {
    every other: Order { earns_at_most(game, other, marks.total(game)) }
  }

  // GOODBYE is never advised if it would fail and two more orders could pass.
  claim if result.order is :show_out and marks.total(game) < 60 { is_lost_for_two(game) }

  // During tea, marks that are within reach stay within reach.
  claim if game.is_teatime() and game.preview(result.order) returns some(next) {
    every goal: Int {
      if is_within_reach(game, goal) { is_within_reach(next, goal) }
    }
  }

  if game.turn == last_turn - 1 {
    return Advice { aim: :last_order, order: best_before_goodbye(game) }
  }

  if not game.is_teatime() { return next_in_plan(game) }

  peak = peak_of_plan(game)
  if peak < marks.to_pass and shortcut_to_pass(game) is some(shortcut) { return shortcut }

  // The plan may spend marks, so long as there's time for it to win more back.
  if peak > marks.total(game) { return next_in_plan(game) }

  order = best_before_goodbye(game)
  Advice { aim: if order is :show_out { :out_of_time } else { :quick_marks }, order }
}

// Either day's plan is to get every task done and then every head home, however long that takes.
fn next_in_plan(game: Game) -> Advice {
  proved require game.turn < last_turn

  claim game.allows(result.order)

  match game.day {
    :ordinary => ordinary_plan.next_step(game)
    :thursday => thursday_plan.next_step(game)
  }
}

// Nothing calls this. It's here for its claims, which hold from every moment of tea, and so from
// each hint along the way.
pub fn marks_by_following_hints(start: Game) -> Int {
  proved require start.is_teatime()

  claim result >= marks.total(start)
  claim result >= 60 or is_lost_for_two(start)

  var game = copy start
  while not game.is_over() {
    invariant game.is_teatime() and is_within_reach(game, marks.total(start))
    invariant is_lost_for_two(start) or is_within_reach(game, 60)

    game = game.preview(advise(game).order) else panic("advice is never refused")
  }

  marks.total(game)
}

// Whether GOODBYE would fail, both now and after any one order.
spec fn is_lost_for_one(game: Game) -> Bool {
  marks.total(game) < 60
    and (game.is_over() or every order: Order { earns_at_most(game, order, 59) })
}

// Whether GOODBYE would fail, both now and after any one or two orders.
spec fn is_lost_for_two(game: Game) -> Bool {
  marks.total(game) < 60
    and (game.is_over() or every order: Order {
      if game.preview(order) returns some(next) { is_lost_for_one(next) }
    })
}

spec fn is_within_reach(game: Game, goal: Int) -> Bool {
  plan_reaches(game, goal) or (goal <= 60 and not is_lost_for_two(game))
}

// Whether GOODBYE would give that many marks, now or after some of the plan's steps.
spec fn plan_reaches(game: Game, goal: Int) -> Bool {
  decreases 30 - game.turn

  marks.total(game) >= goal
    or (not game.is_over()
      and game.preview(next_in_plan(game).order) is some(next)
      and plan_reaches(next, goal))
}

// The most that GOODBYE would give, now or after any number of the plan's steps.
fn peak_of_plan(game: Game) -> Int {
  claim every goal: Int { plan_reaches(game, goal) == (goal <= result) }

  if game.is_over() { return marks.total(game) }
  next = game.preview(next_in_plan(game).order) else panic("the plan is never refused")
  max(marks.total(game), peak_of_plan(next))
}

spec fn earns_at_most(game: Game, order: Order, most: Int) -> Bool {
  if game.preview(order) returns some(next) { marks.total(next) <= most }
}

// The order that would pass a failing game, or else the first of the two that would pass it best.
fn shortcut_to_pass(game: Game) -> Advice? {
  proved require game.is_teatime() and not game.is_over() and marks.total(game) < 60

  claim if result is none { is_lost_for_two(game) }
  claim if result is some(found) { game.allows(found.order) and found.order is not :show_out }
  claim if result is some(found) and game.preview(found.order) returns some(next) {
    not is_lost_for_one(next)
  }

  if most_after_one(game) >= marks.to_pass {
    return Advice { aim: :quick_marks, order: best_before_goodbye(game) }
  }

  var best: Order? = none, most = marks.to_pass - 1
  orders = orders_at_tea()
  for at, order in orders {
    invariant match best {
      some(first) => game.allows(first)
        and first is not :show_out
        and most >= 60
        and if game.preview(first) returns some(next) { not is_lost_for_one(next) }
      none => most == 59 and every other in orders[..at] {
        if game.preview(other) returns some(next) { is_lost_for_one(next) }
      }
    }

    earned = most_after_one(game.preview(order) else continue)
    if earned > most { (best, most) = (order, earned) }
  }

  prove every other: Order {
    if game.allows(other) { other is :show_out or orders.has(other) }
  }

  Advice { aim: :scraping_through, order: try best }
}

// The most that GOODBYE would give, now or after any one order.
fn most_after_one(game: Game) -> Int {
  proved require game.is_teatime()

  claim (result < 60) == is_lost_for_one(game)

  if game.is_over() { return marks.total(game) }
  marks.total(game.preview(best_before_goodbye(game)) else panic("the best order is never refused"))
}

// The order after which GOODBYE would give most, or GOODBYE itself if none would add to the marks.
fn best_before_goodbye(game: Game) -> Order {
  proved require game.is_teatime() and not game.is_over()

  claim game.allows(result)
  claim if game.preview(result) returns some(next) {
    marks.total(next) >= marks.total(game)
      and every other: Order { earns_at_most(game, other, marks.total(next)) }
  }

  var best = Order.show_out, most = marks.total(game)
  orders = orders_at_tea()
  for at, order in orders {
    invariant every other in orders[..at] { earns_at_most(game, other, most) }
    invariant if game.preview(best) returns some(next) { marks.total(next) == most }

    earned = marks.total(game.preview(order) else continue)
    if earned > most { (best, most) = (order, earned) }
  }

  prove every other: Order {
    if game.allows(other) { other is :show_out or orders.has(other) }
  }

  prove earns_at_most(game, :show_out, most)
  best
}

fn orders_at_tea() -> List<Order> { [Order.wait] + Body.all.flat_map(orders_for) }

// Even a walk or a gift can earn marks, by changing who is caught by the tickle that follows it.
fn orders_for(body: Body) -> List<Order> {
  claim every order: Order {
    if order.actor() == body and order != :sneeze_at(body, body) { result.has(order) }
  }

  var orders = Task.all.map(task => Order.perform(body, task))
  for other in Body.all {
    orders.push(if other == body { :sneeze(body) } else { :sneeze_at(body, other) })
  }

  for room in Room.all { orders.push(:go(body, room)) }
  for item in Item.all {
    orders.push(:fetch(body, item))
    for other in Body.all {
      orders.extend([:give(body, item, other), :fetch_from(body, item, other)])
    }
  }

  orders
}
