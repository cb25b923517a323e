// One afternoon: the orders, the clock, and the sneezes and habits that nobody asked for. It
// reports what happens as events, and leaves the words to the narrator.
import random
import ./agenda { Agenda, Day, Task }
import ./cast { Body, Fact, Head, Item, Pair, Room }
import ./habits
import ./household { Household, Missing }
import ./net

pub const arrival_turn = 20
pub const last_turn = 30
const turns_per_tickle = 4
const tickle_head_start = 2  // The first tickle is already on its way when play begins.

pub type Turn = Int where 0 <= it <= last_turn

pub type Order =
  | perform(Body, Task)
  | go(Body, Room)
  | sneeze(Body)
  | sneeze_at(Body, Body)
  | give(Body, Item, Body)
  | fetch(Body, Item)
  | fetch_from(Body, Item, Body)
  | wait
  | let_in
  | show_out

pub fn Order.actor(self) -> Body? {
  match self {
    :perform(body, _) | :go(body, _) | :sneeze(body) | :sneeze_at(body, _) => body
    :give(body, _, _) | :fetch(body, _) | :fetch_from(body, _, _) => body
    :wait | :let_in | :show_out => none
  }
}

spec fn Order.moves(self, item: Item) -> Bool {
  match self {
    :give(_, named, _) | :fetch(_, named) | :fetch_from(_, named, _) => named == item
    :perform(_, :safe) => item is :teapot
    else => false
  }
}

pub type Refusal =
  | unfit(Pair, Task, Missing)
  | already_done(Task)
  | not_today(Task)
  | already_there(Pair, Room)
  | already_holding(Pair, Item)
  | not_holding(Pair, Item)
  | locked_away(Item)
  | same_person(Pair)
  | netted(Pair, also: Refusal?)  // `also` is what else stands in the way of a task.
  | inspector_not_here
  | inspector_here

pub data Sneeze {
  sneezer: Pair,
  room: Room,
  was_ordered: Bool,
  was_alone: Bool,
  was_seen: Bool,
  landings: List<Pair>,
  freed: Pair? = none,  // from the net, by getting its own head back
}

pub type Event =
  | performed(Pair, Task)
  | walked(Pair, Room)
  | handed(Pair, Item, Pair)
  | sneezed(Sneeze)
  | stifled(Pair)
  | strayed(Pair, Room)
  | pilfered(thief: Pair, Item, from: Pair)
  | restored(butler: Pair, Item, to: Pair)
  | fidgeted(Pair)
  | searched(Room, caught: Pair?)
  | released(Pair)
  | colleague_left
  | waited
  | inspector_arrived

pub type Game {
  pub readonly day: Day = :ordinary,
  pub readonly house: Household,
  pub readonly turn: Turn = 0,
  pub readonly tickled: Head,
  pub readonly done_in_time: List<Task> = [],
  pub readonly sneezes_seen: Size = 0,
  pub readonly netted: Body? = none,
  pub readonly catches: Size = 0,
  rng: random.Rng,
}
  // No request is met before it's made, so the game can't end before the Inspector comes.
  claim every task: Task {
    if @house.done.has(task) and task.kind is :request { @turn >= 20 }
  }
  // Nobody in one piece is ever in the net, and there's no net on the ordinary day.
  claim if @netted is some(body) { @house.head_on(body) != body.owner and @day is :thursday }

// The pepper has just been spilled, and nobody has their own head.
pub fn Game.new(seed: Int, day: Day = :ordinary) -> Game {
  claim every body: Body { result.house.head_on(body) != body.owner }

  agenda = match day {
    :ordinary => Agenda.ordinary()
    :thursday => Agenda.drawn(seed)
  }

  var rng = random.new(seed), house = Household(agenda)
  while house.matched_count() > 0 { house.sneeze(Body.all[rng.below(5)]) }
  tickled = Head.all[rng.below(5)]
  Game { day, house, tickled, rng }
}

pub fn Game.is_teatime(self) -> Bool { @turn >= arrival_turn }

pub fn Game.is_over(self) -> Bool {
  spec is_all_done = every task: Task {
    if @house.agenda.has(task) { @house.done.has(task) }
  }

  spec is_everyone_home = every body: Body { @house.head_on(body) == body.owner }
  claim result == (@turn == 30 or (is_all_done and is_everyone_home))

  @turn == last_turn
    or (not Task.all.any(task => @house.is_to_do(task)) and @house.matched_count() == 5)
}

// How many orders it will be until the tickled head sneezes.
pub fn Game.orders_until_sneeze(self) -> Int {
  turns_per_tickle - (@turn + tickle_head_start) % turns_per_tickle
}

// The body that will indulge its habit after the next order, unless that order keeps it busy. The
// bodies take turns, on every other order, so that a habit never coincides with a tickle.
pub fn Game.restless(self) -> Body? {
  body = Body.all[@turn / 2 % Body.all.size]
  if @turn % 2 == 0 and @netted != body { body } else { none }
}

// A netted body can only sneeze, at nobody.
fn Game.is_held_back(self, order: Order) -> Bool {
  @netted is not none and order.actor() == @netted and order is not :sneeze(_)
}

// The room that will be searched next, and in how many orders.
pub fn Game.next_search(self) -> (Room, Int)? {
  if @day is not :thursday { return none }
  for turn in @turn + 1..arrival_turn {
    if net.room_searched_after(turn) is some(room) { return (room, turn - @turn) }
  }

  none
}

// Whether the rules let this order be given now.
pub spec fn Game.allows(self, order: Order) -> Bool {
  not @is_barred_by_net(order) and @allows_but_for_net(order)
}

// The claims' own account of the net. It mustn't call `is_held_back`, which it checks.
spec fn Game.is_barred_by_net(self, order: Order) -> Bool {
  match order {
    :perform(body, _) | :go(body, _) | :sneeze_at(body, _) => @netted == body
    :give(body, _, _) | :fetch(body, _) | :fetch_from(body, _, _) => @netted == body
    :sneeze(_) | :wait | :let_in | :show_out => false
  }
}

spec fn Game.allows_but_for_net(self, order: Order) -> Bool {
  match order {
    :perform(body, task) => @house.is_fit(body, task)
      and @house.agenda.has(task)
      and not @house.done.has(task)
      and (task.kind is :chore or @turn >= 20)
    :go(body, room) => @house.room_of(body) != room
    :sneeze(_) | :wait => true
    :sneeze_at(body, target) => body != target
    :give(body, item, to) => @house.holder(item) == body and body != to
    :fetch(body, item) => @house.holder(item) is some(from) and from != body
    :fetch_from(body, item, from) => @house.holder(item) == from and from != body
    :let_in => @turn < 20
    :show_out => @turn >= 20
  }
}

// Whether a refusal is about this order, and all that it says is so. It has to name the net if
// that's in the way, along with anything else that's in the way of a task.
spec fn Game.bears_out(self, order: Order, refusal: Refusal) -> Bool {
  if not @is_barred_by_net(order) { return @bears_out_but_for_net(order, refusal) }
  :netted(pair, also) = refusal else return false
  @netted == pair.body and pair == @house.pair(pair.body) and match also {
    some(reason) => @bears_out_but_for_net(order, reason)
    none => order is not :perform(_, _) or @allows_but_for_net(order)
  }
}

spec fn Game.bears_out_but_for_net(self, order: Order, refusal: Refusal) -> Bool {
  match (order, refusal) {
    (:perform(body, task), :unfit(pair, named, lacks)) => pair == @house.pair(body)
      and named == task
      and not @house.is_fit(body, task)
      and @house.lacks_exactly(body, task, lacks)
    (:perform(_, task), :already_done(named)) => named == task and @house.done.has(task)
    (:perform(_, task), :not_today(named)) => named == task and not @house.agenda.has(task)
    (:perform(_, task), :inspector_not_here) => task.kind is :request and @turn < 20
    (:go(body, room), :already_there(pair, named)) =>
      pair == @house.pair(body) and named == room and @house.room_of(body) == room
    (:sneeze_at(body, target), :same_person(pair)) => pair == @house.pair(body) and body == target
    (:give(body, item, _) | :fetch_from(_, item, body), :not_holding(pair, named)) =>
      pair == @house.pair(body) and named == item and @house.holder(item) != body
    (
      :give(_, item, body) | :fetch(body, item) | :fetch_from(body, item, _),
      :already_holding(pair, named),
    ) => pair == @house.pair(body) and named == item and @house.holder(item) == body
    (:fetch(_, item), :locked_away(named)) => named == item and @house.holder(item) is none
    (:let_in, :inspector_here) => @turn >= 20
    (:show_out, :inspector_not_here) => @turn < 20
    else => false
  }
}

// The claims' own account of the searches. It mustn't call the net module, which it checks.
spec fn Game.search_after(self, order: Order) -> Room? {
  if @day is :ordinary or order is :let_in { return none }
  match @turn + 1 {
    4 => :study
    8 => :hall
    12 => :kitchen
    16 => :cellar
    else => none
  }
}

spec fn is_astray_in(house: Household, body: Body, room: Room) -> Bool {
  house.room_of(body) == room and house.head_on(body) != body.owner
}

// Carries out an order and lets the time pass, or fails with a Refusal.
pub fn Game.play(edit self, order: Order) -> List<Event> {
  require @turn < last_turn

  claim terminates
  claim succeeds == (old self).allows(order)
  claim if fails Refusal(refusal) { (old self).bears_out(order, refusal) }
  claim if fails { identical(self, old self) }
  claim if succeeds { @turn > old @turn }
  claim if succeeds {
    @turn == match order {
      :let_in => 20
      :show_out => 30
      else => old @turn + 1
    }
  }

  claim if succeeds and order is :perform(_, task) { @house.done.has(task) }

  // Whatever the order, and whatever else happens in the turn, nothing is done by an unfit pair.
  claim every task: Task {
    if @house.done.has(task) and not (old @house).done.has(task) {
      order is :perform(body, ordered)
        and ordered == task
        and body.ability == task.ability
        and (old @house).knows((old @house).head_on(body), task.fact)
    }
  }

  // Nobody forgets anything, nothing is mislaid, and no work is undone.
  claim every head: Head, fact: Fact {
    if (old @house).knows(head, fact) { @house.knows(head, fact) }
  }

  claim every item: Item {
    if (old @house).holder(item) is not none { @house.holder(item) is not none }
  }

  claim every task: Task {
    if (old @house).done.has(task) { @house.done.has(task) }
  }

  claim @day == old @day and @house.agenda == (old @house).agenda

  // The one thing that's ever learned is the combination, by the head that silences the parrot.
  claim every head: Head, fact: Fact {
    if not (old @house).knows(head, fact) {
      @house.knows(head, fact)
        == (succeeds
          and fact is :combination
          and order is :perform(body, :parrot)
          and (old @house).head_on(body) == head)
    }
  }

  // A belonging stays with its body, unless the order moves it or a light-fingered body is
  // restless.
  claim every item: Item {
    if @house.holder(item) != (old @house).holder(item) {
      order.moves(item) or (old self).restless() is some(:maud | :grimble)
    }
  }

  // With no tickle due, heads change places if a sneeze was ordered, and only then.
  claim if succeeds and (old self).orders_until_sneeze() > 1 {
    match order {
      :sneeze(body) | :sneeze_at(body, _) => @house.head_on(body) != (old @house).head_on(body)
      else => every body: Body { @house.head_on(body) == (old @house).head_on(body) }
    }
  }

  // All that's done by the order that brings the Inspector is in time, and nothing later is.
  claim @done_in_time == if old @turn < 20 <= @turn { @house.done } else { old @done_in_time }

  // The Inspector holds nothing against the household from before he came.
  claim if old @turn < 20 { @sneezes_seen == old @sneezes_seen }

  // A netted body stays where it is and does no task, even in the turn that it's let go.
  claim if old @netted is some(held) {
    @house.room_of(held) == (old @house).room_of(held)
      and (order.actor() != held or @house.done == (old @house).done)
  }

  // A search nets the first body in its room with the wrong head, and each catch is counted.
  spec searched = (old self).search_after(order)
  claim if succeeds and searched is some(room) {
    every body: Body {
      (@netted == body)
        == (is_astray_in(@house, body, room) and every other: Body {
          if Int(other) < Int(body) { not is_astray_in(@house, other, room) }
        })
    }
  }

  claim @catches
    == old @catches + if succeeds and searched is not none and @netted is not none { 1 } else { 0 }

  // Nobody is netted at any other time, or kept once the Inspector has come.
  claim if searched is none and @netted is not none {
    @netted == old @netted and not (old @turn < 20 <= @turn)
  }

  // Short of a search or the Inspector, only a sneeze opens the net.
  claim if searched is none
      and @turn < 20
      and (old self).orders_until_sneeze() > 1
      and order is not (:sneeze(_) | :sneeze_at(_, _)) {
    @netted == old @netted
  }

  // An order that frees a body doesn't give it back its turn at a habit.
  restless = @restless()
  var events = @obey(order)
  was_teatime = @is_teatime()
  is_sneeze_due = @orders_until_sneeze() == 1
  @turn = match order {
    :let_in => arrival_turn
    :show_out => last_turn
    else => @turn + 1
  }

  if @is_over() { return events }
  if is_sneeze_due {
    events.push(@give_in_to_tickle(is_inspector_in: was_teatime))
  }

  if restless is some(body) and order.actor() != body { events.push(@indulge(body, order.actor())) }

  // READY has moved the clock past every search.
  if @day is :thursday and net.room_searched_after(@turn) is some(room) { events += @search(room) }
  if @is_teatime() and not was_teatime {
    if @day is :thursday { events += @release() + [:colleague_left] }
    @done_in_time = @house.done
    events.push(:inspector_arrived)
  }

  events
}

// The game as it would be after the order, and any tickle or habit. It's none for a refusal.
pub fn Game.preview(self, order: Order) -> Game? {
  require @turn < last_turn

  claim (result is not none) == @allows(order)
  claim if result is some(next) { next.turn > @turn }
  claim if result is some(next) and order is :show_out {
    identical(next, Game { ..self, turn: 30 })
  }

  var trial = copy self
  _ = trial.play(order) catch _ { return none }
  trial
}

fn Game.obey(edit self, order: Order) -> List<Event> {
  // The body that's told is the one that goes, and the thing ends up where it was meant to.
  claim if succeeds {
    match order {
      :perform(body, task) => @house.room_of(body) == task.room
      :go(body, room) => @house.room_of(body) == room
      :sneeze_at(body, target) => @house.room_of(body) == (old @house).room_of(target)
      :give(body, item, to) =>
        @house.holder(item) == to and @house.room_of(body) == (old @house).room_of(to)
      :fetch(body, item) | :fetch_from(body, item, _) => @house.holder(item) == body
      :sneeze(_) | :wait | :let_in | :show_out => true
    }
  }

  claim every item: Item {
    if not order.moves(item) { @house.holder(item) == (old @house).holder(item) }
  }

  claim every body: Body {
    if order.actor() != body { @house.room_of(body) == (old @house).room_of(body) }
  }

  if @netted is some(body) and @is_held_back(order) {
    also = if order is :perform(_, task) { @obstacle(body, task) } else { none }
    fail Refusal.netted(@house.pair(body), also)
  }

  match order {
    :perform(body, task) => [@perform(body, task)]
    :go(body, room) => {
      if @house.room_of(body) == room { fail Refusal.already_there(@house.pair(body), room) }
      @walk(body, room)
    }
    :sneeze(body) => [@sneeze(body, was_ordered: true, is_inspector_in: @is_teatime())]
    :sneeze_at(body, target) => {
      if body == target { fail Refusal.same_person(@house.pair(body)) }
      approach = @walk(body, @house.room_of(target))
      approach + [@sneeze(body, was_ordered: true, is_inspector_in: @is_teatime())]
    }
    :give(body, item, to) => {
      if @house.holder(item) != body { fail Refusal.not_holding(@house.pair(body), item) }
      if body == to { fail Refusal.already_holding(@house.pair(body), item) }
      approach = @walk(body, @house.room_of(to))
      approach + [@hand_over(body, item, to)]
    }
    :fetch(body, item) => {
      from = @house.holder(item) else fail Refusal.locked_away(item)
      @fetch(body, item, from)
    }
    :fetch_from(body, item, from) => @fetch(body, item, from)
    :wait => [:waited]
    :let_in => if @is_teatime() { fail Refusal.inspector_here } else { [] }
    :show_out => if @is_teatime() { [] } else { fail Refusal.inspector_not_here }
  }
}

fn Game.perform(edit self, body: Body, task: Task) -> Event {
  pair = @house.pair(body)
  if @untimely(task) is some(refusal) { fail refusal }
  if @house.attempt(body, task) is some(missing) { fail Refusal.unfit(pair, task, missing) }
  :performed(pair, task)
}

// Why nobody at all can do a task just now.
fn Game.untimely(self, task: Task) -> Refusal? {
  if not @house.agenda.has(task) { return :not_today(task) }
  if @house.done.has(task) { return :already_done(task) }
  if task.kind is :request and not @is_teatime() { :inspector_not_here } else { none }
}

// Why this body couldn't do a task, even out of the net.
fn Game.obstacle(self, body: Body, task: Task) -> Refusal? {
  if @untimely(task) is some(refusal) { return refusal }
  :unfit(@house.pair(body), task, try @house.missing(body, task))
}

fn Game.fetch(edit self, body: Body, item: Item, from: Body) -> List<Event> {
  if @house.holder(item) != from { fail Refusal.not_holding(@house.pair(from), item) }
  if body == from { fail Refusal.already_holding(@house.pair(body), item) }
  approach = @walk(body, @house.room_of(from))
  approach + [@hand_over(from, item, body)]
}

// There's nothing to report if the body is in that room already.
fn Game.walk(edit self, body: Body, room: Room) -> List<Event> {
  if @house.room_of(body) == room { return [] }
  @house.walk(body, room)
  [:walked(@house.pair(body), room)]
}

fn Game.hand_over(edit self, from: Body, item: Item, to: Body) -> Event {
  require @house.holder(item) == from

  @house.hand_over(item, to)
  :handed(@house.pair(from), item, @house.pair(to))
}

spec fn lands_in_parlour(before: Household, after: Household) -> Bool {
  Body.all.any(body => after.room_of(body) is :parlour and after.pair(body) != before.pair(body))
}

// The clock can't say whether the Inspector is in: at READY it moves on before a tickle that's due,
// and he comes in after it.
fn Game.sneeze(edit self, body: Body, was_ordered: Bool, is_inspector_in: Bool) -> Event {
  // The event lists every head that has moved, where it now is, and no other.
  claim result is :sneezed(told) and every pair: Pair {
    told.landings.has(pair)
      == (@house.head_on(pair.body) == pair.head and (old @house).head_on(pair.body) != pair.head)
  }

  // He sees it if a head lands in the parlour, and the player is told of each one that he counts.
  claim result is :sneezed(told)
    and told.was_seen == (is_inspector_in and lands_in_parlour(old @house, @house))
    and @sneezes_seen == old @sneezes_seen + if told.was_seen { 1 } else { 0 }

  // The net opens just if its body's own head has landed on it.
  claim @netted
    == if old @netted is some(held) and @house.head_on(held) == held.owner {
      none
    } else {
      old @netted
    }

  sneezer = @house.pair(body)
  caught = Body.all.filter(other => @house.is_caught(body, other))
  was_seen = is_inspector_in and caught.any(other => @house.room_of(other) is :parlour)
  if was_seen { @sneezes_seen += 1 }
  @house.sneeze(body)
  var freed: Pair? = none
  if @netted is some(held) and @house.pair(held).is_matched() {
    freed = @house.pair(held)
    @netted = none
  }

  :sneezed(Sneeze {
    sneezer,
    room: @house.room_of(body),
    was_ordered,
    was_alone: @house.is_alone(body),
    was_seen,
    landings: caught.map(other => @house.pair(other)),
    freed,
  })
}

// The tickle travels with the nose, but it takes a hand to hold the handkerchief.
fn Game.give_in_to_tickle(edit self, is_inspector_in: Bool) -> Event {
  spec carrier = (old @house).body_under(old @tickled)
  claim (@house.head_on(carrier) == old @tickled) == ((old @house).holder(:handkerchief) == carrier)
  claim every item: Item { @house.holder(item) == (old @house).holder(item) }

  body = @house.body_under(@tickled)
  @tickled = Head.all[@rng.below(5)]
  if @house.holder(:handkerchief) == body { return :stifled(@house.pair(body)) }
  @sneeze(body, was_ordered: false, is_inspector_in: is_inspector_in)
}

fn Game.indulge(edit self, body: Body, busy: Body?) -> Event {
  claim if body is not (:maud | :grimble) {
    every item: Item { @house.holder(item) == (old @house).holder(item) }
  }

  pair = @house.pair(body)
  match habits.urge(@house, body, busy) {
    :stray(room) => {
      @house.walk(body, room)
      :strayed(pair, room)
    }
    :pilfer(item, from) => {
      @house.hand_over(item, body)
      :pilfered(pair, item, @house.pair(from))
    }
    :restore(item) => {
      @house.hand_over(item, item.keeper)
      :restored(pair, item, @house.pair(item.keeper))
    }
    :fidget => :fidgeted(pair)
  }
}

fn Game.search(edit self, room: Room) -> List<Event> {
  proved require @day is :thursday

  release = @release()
  @netted = net.quarry(@house, room)
  if @netted is not none { @catches += 1 }
  release + [:searched(room, @netted.map(body => @house.pair(body)))]
}

fn Game.release(edit self) -> List<Event> {
  body = @netted.take() else return []
  [:released(@house.pair(body))]
}
