import ./marks

// Everyone is in one piece, and Cook's nose tickles.
fn calm_game(turn: Turn = 0) -> Game {
  Game { house: Household(), turn, tickled: :cook, rng: random.new(1) }
}

// Only this module can rig a game, so every_game.tests does it through these.
pub fn opening_with(day: Day, take house: Household, tickled: Head) -> Game {
  Game { ..calm_game(), day, house, tickled }
}

pub fn with_tickled(game: Game, tickled: Head) -> Game { Game { ..game, tickled } }
pub fn with_generator(game: Game, rng: random.Rng) -> Game { Game { ..game, rng } }

pub fn generator_that_tickles(head: Head) -> random.Rng {
  for seed in 0..100 {
    var game = Game { ..calm_game(turn: 1), rng: random.new(seed) }
    _ = game.play(:wait)
    if game.tickled == head { return random.new(seed) }
  }

  panic("every nose tickles for some seed")
}

test "nobody starts with their own head" (seed: Int, day: Day) {
  game = Game(seed, day)
  expect Body.all.all(body => game.house.head_on(body) != body.owner)
}

test "sneezing at someone goes to their room first" {
  var game = calm_game()
  events = game.play(:sneeze_at(:maud, :pip))
  expect events is [:walked(_, :cellar), :sneezed(_)]
  expect game.house.head_on(:pip) == :maud and game.turn == 1
}

test "a giver goes to the receiver, and a fetcher to the holder" {
  var game = calm_game()
  _ = game.play(:give(:pip, :toffee, :cook))
  expect game.house.holder(:toffee) == :cook and game.house.room_of(:pip) == :kitchen
  _ = game.play(:fetch(:colonel, :keys))
  expect game.house.holder(:keys) == :colonel and game.house.room_of(:colonel) == :hall

  game = calm_game()
  _ = game.play(:fetch_from(:cook, :keys, :grimble))
  expect game.house.holder(:keys) == :cook and game.house.room_of(:cook) == :hall
}

test "orders that make no sense are refused, and take no time" {
  var game = calm_game()
  expect game.play(:go(:cook, :kitchen)) fails :already_there(_, _)
  expect game.play(:sneeze_at(:cook, :cook)) fails :same_person(_)
  expect game.play(:give(:cook, :keys, :pip)) fails :not_holding(_, _)
  expect game.play(:give(:pip, :toffee, :pip)) fails :already_holding(_, _)
  expect game.play(:fetch(:pip, :toffee)) fails :already_holding(_, _)
  expect game.play(:fetch_from(:pip, :keys, :cook)) fails :not_holding(_, _)
  expect game.play(:fetch(:pip, :teapot)) fails :locked_away(:teapot)
  expect game.play(:perform(:pip, :chimney)) fails :unfit(_, _, _)
  expect game.play(:perform(:pip, :spectacles)) fails :inspector_not_here
  expect game.play(:show_out) fails :inspector_not_here
  expect game.turn == 0
}

test "the tickled head sneezes when it was forecast to, on whichever body it's on" {
  var game = calm_game(turn: 1)
  expect game.orders_until_sneeze() == 1
  events = game.play(:sneeze_at(:cook, :colonel))
  expect events is [_, _, :sneezed(second), ..]
    and second.sneezer == Pair { head: :cook, body: :colonel }
}

test "the handkerchief stifles a tickle, but not an order" {
  var game = calm_game(turn: 1)
  expect game.play(:fetch(:cook, :handkerchief)) is [_, _, :stifled(_)]
  expect game.house.matched_count() == 5
  _ = game.play(:sneeze(:cook))
  expect game.house.matched_count() == 3
}

test "the Inspector comes after 20 orders, and leaves after 10 more" {
  var game = calm_game()
  for turn in 1..=30 {
    expect game.play(:wait).has(:inspector_arrived) == (turn == 20)
    expect game.is_over() == (turn == 30)
  }
}

test "the Inspector can be let in and shown out early" {
  var game = calm_game()
  expect game.play(:let_in) is [:fidgeted(_), :inspector_arrived]
  expect game.play(:let_in) fails :inspector_here
  _ = game.play(:perform(:pip, :spectacles))
  expect game.play(:perform(:pip, :spectacles)) fails :already_done(_)
  _ = game.play(:show_out)
  expect game.is_over()
}

test "the Inspector sees a sneeze only if a head lands in the parlour" {
  var game = calm_game(turn: 22)
  sneezer = each(Body.all)
  _ = game.play(:sneeze(sneezer))
  expect game.sneezes_seen == if sneezer is :maud | :pip { 1 } else { 0 }
}

test "the Inspector doesn't see a tickle that comes just before he is let in" {
  var game = Game { ..calm_game(turn: 1), tickled: :pip }
  expect game.play(:let_in) is [:sneezed(sneeze), :inspector_arrived] and not sneeze.was_seen
  expect game.sneezes_seen == 0
}

test "a chore is in time up to the 20th order, and late from the 21st" {
  (order_number, expected) = each((1, 10), (19, 10), (20, 10), (21, 5), (30, 5))
  var game = calm_game(turn: order_number - 1)
  game.house.sneeze(:pip)  // This puts Aunt Maud's head on Pip's body.
  expect game.play(:perform(:pip, :chimney))[0]
    == :performed(Pair { head: :maud, body: :pip }, :chimney)
  while not game.is_over() { _ = game.play(:wait) }
  expect marks.for_task(game, :chimney) == expected
}

test "a restless body follows its habit, unless the order keeps it busy" {
  var idle = calm_game(turn: 2), busy = calm_game(turn: 2)
  expect idle.restless() == :colonel
  _ = idle.play(:wait)
  expect idle.house.room_of(:colonel) == :hall
  _ = busy.play(:go(:colonel, :cellar))
  expect busy.house.room_of(:colonel) == :cellar
}

test "Pip's legs follow the order of that turn, and Grimble's hands put a thing back" {
  var game = calm_game(turn: 8)
  _ = game.play(:go(:cook, :study))
  expect game.house.room_of(:pip) == :study

  game = calm_game(turn: 4)
  expect game.play(:give(:pip, :toffee, :cook)) is [.., :restored(_, :toffee, _)]
  expect game.house.holder(:toffee) == :pip
}

test "a tickle comes after the second order and every fourth, and moves from nose to nose" {
  var game = Game(1), turns = List<Int>(), noses = Set<Head>()
  while not game.is_over() {
    noses.add(game.tickled)
    for event in game.play(:wait) {
      if event is :sneezed(_) | :stifled(_) { turns.push(game.turn) }
      if event is :sneezed(sneeze) { expect not sneeze.was_ordered }
    }
  }

  expect turns == [2, 6, 10, 14, 18, 22, 26] and noses.size > 1
}

test "the Inspector sees each kind of sneeze, from the 21st order on" {
  (turn, order, expected) = each(
    (19, Order.sneeze(:pip), 0),
    (20, Order.sneeze(:pip), 1),
    (19, Order.sneeze_at(:cook, :maud), 0),
    (20, Order.sneeze_at(:cook, :maud), 1),
    (17, Order.wait, 0),
    (21, Order.wait, 1),
  )
  var game = Game { ..calm_game(turn), tickled: :pip }
  _ = game.play(order)
  expect game.sneezes_seen == expected
}

// The pairs that an event speaks of, as they were just before it.
fn Event.pairs_named(self) -> List<Pair> {
  match self {
    :performed(pair, _) | :walked(pair, _) | :strayed(pair, _) => [pair]
    :stifled(pair) | :fidgeted(pair) => [pair]
    :handed(one, _, other) | :pilfered(one, _, other) | :restored(one, _, other) => [one, other]
    :sneezed(sneeze) => [sneeze.sneezer]
    :searched(_, some(pair)) | :released(pair) => [pair]
    :searched(_, none) | :colleague_left | :waited | :inspector_arrived => []
  }
}

test "every event is true, and nothing moves without one" (
  seed: Int,
  day: Day,
  orders: List<Order>,
) {
  var game = Game(seed, day)
  var heads = Map.of(Body.all, body => (body, game.house.head_on(body)))
  var rooms = Map.of(Body.all, body => (body, body.haunt))
  var holders = Map.of(Item.all, item => (item, game.house.holder(item)))
  var netted: Body? = none
  for order in orders {
    if game.is_over() { break }
    events = game.play(order) catch _ { [] }
    for event in events {
      expect event.pairs_named().all(pair => heads.get(pair.body) == pair.head)
      if event is :handed(from, item, _) | :pilfered(_, item, from) {
        expect holders.get(item) == some(some(from.body))
      }

      if event is :sneezed(sneeze) {
        expect rooms.get(sneeze.sneezer.body) == sneeze.room
        expect sneeze.was_alone == (rooms.count((_, room) => room == sneeze.room) == 1)
      }

      match event {
        :sneezed(sneeze) => {
          for pair in sneeze.landings { heads[pair.body] = pair.head }
          expect sneeze.freed
            == sneeze.landings.first_where(pair => pair.is_matched() and netted == pair.body)
          if sneeze.freed is not none { netted = none }
        }
        :searched(room, caught) => {
          expect netted is none
          netted = caught?.body
          expect netted == Body.all.first_where(
            body => rooms.get(body) == room and heads.get(body) != body.owner
          )
        }
        :released(pair) => {
          expect netted == pair.body
          netted = none
        }
        :walked(pair, room) | :strayed(pair, room) => rooms[pair.body] = room
        :handed(_, item, to) | :pilfered(to, item, _) | :restored(_, item, to) =>
          holders[item] = to.body
        :performed(pair, task) => {
          rooms[pair.body] = task.room
          if task is :safe { holders[:teapot] = pair.body }
        }
        :stifled(_) | :fidgeted(_) | :colleague_left | :waited | :inspector_arrived => {}
      }
    }

    expect heads.all((body, head) => game.house.head_on(body) == head)
    expect game.netted == netted
    expect rooms.all((body, room) => game.house.room_of(body) == room)
    expect holders.all((item, holder) => game.house.holder(item) == holder)
  }
}

test "a seed has the same opening shuffle and tickles on either day" (seed: Int) {
  var ordinary = Game(seed), thursday = Game(seed, :thursday)
  expect Body.all.all(body => ordinary.house.pair(body) == thursday.house.pair(body))
  while not ordinary.is_over() {
    expect ordinary.tickled == thursday.tickled
    _ = ordinary.play(:wait)
    _ = thursday.play(:wait)
  }
}

// Aunt Maud and Pip have each other's heads, and Pip's body is netted in the cellar.
fn pip_in_net(turn: Turn) -> Game {
  var house = Household()
  house.sneeze(:pip)
  Game { ..calm_game(turn), day: :thursday, house, netted: :pip }
}

test "a netted pair can't do a task that it's fit for" {
  var game = pip_in_net(turn: 16)
  expect game.play(:perform(:pip, :chimney)) fails :netted(_, none)
}

test "an order that frees a body doesn't give it back its turn at a habit" {
  var game = pip_in_net(turn: 18)
  expect game.play(:sneeze_at(:maud, :pip)) is [:walked(_, _), :sneezed(_)] and game.netted is none
}

test "a body that gets its own head stays free, though a tickle takes it off again" {
  var game = Game { ..pip_in_net(turn: 17), tickled: :pip }
  expect game.play(:sneeze(:pip)) is [:sneezed(_), :sneezed(_)]
  expect game.house.head_on(:pip) == :maud and game.netted is none
}

test "a tickle frees a body too" {
  var game = Game { ..pip_in_net(turn: 17), tickled: :maud }
  expect game.play(:wait) is [:waited, :sneezed(sneeze)] and sneeze.freed is not none
}

test "READY doesn't let a netted body wander before the colleague lets go" {
  var house = Household()
  house.sneeze(:colonel)
  var game = Game { ..calm_game(turn: 12), day: :thursday, house, netted: :colonel }
  expect game.play(:let_in)
    == [:released(house.pair(:colonel)), :colleague_left, :inspector_arrived]
}
