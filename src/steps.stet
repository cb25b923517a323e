// What advice is, and the steps that both days' plans are made of.
import ./agenda { Task, prerequisite }
import ./cast { Body, Head, Pair, Room }
import ./game { Game, Order }
import ./household { Household }

pub type Aim =
  | task(Task, Pair)
  | reunion(Head)
  | stifling
  | dodging(Pair)
  | sitting_out
  | nothing_left
  | quick_marks
  | scraping_through
  | out_of_time
  | last_order

pub data Advice { aim: Aim, order: Order }

// Whether the pair could do the task now, once it was put together and given the tool.
pub spec fn could_do(game: Game, pair: Pair, task: Task) -> Bool {
  house = game.house
  house.is_to_do(task)
    and (task.kind is :chore or game.is_teatime())
    and house.knows(pair.head, task.fact)
    and pair.body.ability == task.ability
    and (if prerequisite(task) is some(first) { not house.is_to_do(first) } else { true })
    and (if task.tool is some(tool) { house.holder(tool) is not none } else { true })
}

// The pair that could do a task, or none if it isn't to do or has to wait for something else.
pub fn pair_for(game: Game, task: Task) -> Pair? {
  claim if result is some(found) { could_do(game, found, task) }

  house = game.house
  if not house.is_to_do(task) or (task.kind is :request and not game.is_teatime()) { return none }
  if prerequisite(task) is some(first) and house.is_to_do(first) { return none }
  if task.tool is some(tool) and house.holder(tool) is none { return none }
  body = try Body.all.first_where(each => each.ability == task.ability)
  if house.knows(house.head_on(body), task.fact) { return house.pair(body) }
  Pair { head: try Head.all.first_where(head => house.knows(head, task.fact)), body }
}

// Each sneeze that lands the head on the body, or else a retreat from the crowd that's in the way.
// It matters who goes to whom, since that decides where they both end up.
pub fn ways_to_join(house: Household, pair: Pair) -> List<Order> {
  claim never panics
  claim result.is_empty() == (house.head_on(pair.body) == pair.head)
  claim every order in result {
    (order is :sneeze_at(one, other) and one != other)
      or (order is :go(walker, to) and house.room_of(walker) != to)
  }

  (carrier, body) = (house.body_under(pair.head), pair.body)
  if carrier == body { return [] }

  // With no room empty, everyone is alone, so the first trial is a plain swap.
  spec is_full = every room: Room { Body.all.any(each => house.room_of(each) == room) }
  prove if is_full { house.is_alone(body) }

  var sneezes = List<Order>()
  for (sneezer, target) in [(carrier, body), (body, carrier)] {
    if after_sneeze_at(house, sneezer, target).head_on(body) == pair.head {
      sneezes.push(:sneeze_at(sneezer, target))
    }
  }

  if not sneezes.is_empty() { return sneezes }

  prove not house.is_alone(body)
  empty = Room.all.first_where(room => Body.all.all(each => house.room_of(each) != room))
  [:go(body, empty else panic("five bodies with a crowd among them leave one of five rooms empty"))]
}

fn after_sneeze_at(house: Household, sneezer: Body, target: Body) -> Household {
  var trial = copy house
  trial.walk(sneezer, house.room_of(target))
  trial.sneeze(sneezer)
  trial
}

// Sends for the handkerchief, if a head would otherwise sneeze during tea after this order.
pub fn stifling(game: Game) -> Advice? {
  if not game.is_teatime() or game.orders_until_sneeze() != 1 { return none }
  tickled = game.house.body_under(game.tickled)
  if game.house.holder(:handkerchief) == tickled { return none }
  Advice { aim: :stifling, order: :fetch(tickled, :handkerchief) }
}

// Moves the Inspector along, in or out.
pub fn nothing_left(game: Game) -> Advice {
  Advice { aim: :nothing_left, order: if game.is_teatime() { :show_out } else { :let_in } }
}
