// Which head is on which body, where each body is, who knows and holds what, and what's been done.
import ./agenda { Agenda, Task, prerequisite }
import ./cast { Body, Fact, Head, Item, Pair, Room }

pub type Household {
  pub readonly agenda: Agenda,
  heads: [Head; 5],     // by body
  rooms: [Room; 5],     // by body
  holders: [Body?; 5],  // by item
  learned: List<(Head, Fact)> = [],
  pub readonly done: List<Task> = [],
}
  // Each body has one place for a head, and each head is in exactly one of those places.
  claim every head: Head { @heads.count(each => each == head) == 1 }
  // Everything is in somebody's pocket, apart from the teapot while there's a safe to open.
  claim every item: Item {
    (@holders[Int(item)] is none)
      == (item is :teapot and @agenda.has(:safe) and not @done.has(:safe))
  }
  // Nobody does a chore that's off the list.
  claim every task: Task {
    if @done.has(task) { @agenda.has(task) }
  }

// Everyone is in one piece, and alone in their usual room.
pub fn Household.new(take agenda: Agenda = Agenda.ordinary()) -> Household {
  claim every body: Body { result.head_on(body) == body.owner }

  var holders: [Body?; 5] = [none; 5]
  for item in Item.all {
    if not (item.is_kept_in_safe and agenda.has(:safe)) { holders[Int(item)] = item.keeper }
  }

  Household {
    agenda,
    heads: by_body(body => body.owner),
    rooms: by_body(body => body.haunt),
    holders,
  }
}

pub fn Household.head_on(self, body: Body) -> Head { @heads[Int(body)] }

pub fn Household.body_under(self, head: Head) -> Body {
  claim never panics
  claim every body: Body { (@head_on(body) == head) == (body == result) }

  Body.all[@heads.find(head) else panic("every head is on a body")]
}

pub fn Household.pair(self, body: Body) -> Pair { Pair { head: @head_on(body), body } }
pub fn Household.matched_count(self) -> Int { Body.all.count(body => @pair(body).is_matched()) }
pub fn Household.room_of(self, body: Body) -> Room { @rooms[Int(body)] }
pub fn Household.holder(self, item: Item) -> Body? { @holders[Int(item)] }

pub fn Household.is_to_do(self, task: Task) -> Bool { @agenda.has(task) and not @done.has(task) }

pub fn Household.pockets(self, body: Body) -> List<Item> {
  Item.all.filter(item => @holder(item) == body)
}

pub fn Household.knows(self, head: Head, fact: Fact) -> Bool {
  fact.first_known_by.has(head) or @learned.has((head, fact))
}

pub fn Household.is_alone(self, body: Body) -> Bool {
  Body.all.all(other => other == body or @room_of(other) != @room_of(body))
}

pub fn Household.walk(edit self, body: Body, room: Room) { @rooms[Int(body)] = room }

pub fn Household.hand_over(edit self, item: Item, to: Body) {
  require @holder(item) is not none

  @holders[Int(item)] = to
}

// A sneeze catches everyone in the room. With nobody else there, it catches the next body in order
// of precedence, wherever that is.
pub fn Household.is_caught(self, sneezer: Body, body: Body) -> Bool {
  @room_of(body) == @room_of(sneezer) or (@is_alone(sneezer) and body == sneezer.next())
}

// Each head that's caught moves to the next body that's caught, and the last moves to the first.
pub fn Household.sneeze(edit self, sneezer: Body) {
  claim @head_on(sneezer) != (old self).head_on(sneezer)
  claim every body: Body {
    (@head_on(body) != (old self).head_on(body)) == (old self).is_caught(sneezer, body)
  }

  // A head lands on the next body round the ring that's caught.
  claim every from: Body, to: Body {
    if from != to and @head_on(to) == (old self).head_on(from) {
      every other: Body {
        if 0 < steps(from, other) < steps(from, to) { not (old self).is_caught(sneezer, other) }
      }
    }
  }

  // Knowledge goes with the head, and belongings stay with the body.
  claim every head: Head, fact: Fact { @knows(head, fact) == (old self).knows(head, fact) }
  claim every item: Item { @holder(item) == (old self).holder(item) }
  claim every body: Body { @room_of(body) == (old self).room_of(body) }

  caught = by_body(body => @is_caught(sneezer, body))
  @heads = by_body(body => @head_on(donor(caught, body)))
}

// How far it is from one body to another, round the ring of precedence.
spec fn steps(from: Body, to: Body) -> Int {
  if Int(from) <= Int(to) { Int(to) - Int(from) } else { Int(to) + 5 - Int(from) }
}

fn by_body<T>(f: fn(Body) -> T) -> [T; 5] {
  [f(:maud), f(:colonel), f(:grimble), f(:cook), f(:pip)]
}

// The body whose head lands on `body`: the nearest one before it, round the ring of those caught.
fn donor(caught: [Bool; 5], body: Body) -> Body {
  if not caught[Int(body)] { return body }
  for back in 1..5 {
    at = (Int(body) + 5 - back) % 5
    if caught[at] { return Body.all[at] }
  }

  body
}

// All that stands between a pair and a task.
pub data Missing { knowledge: Bool, ability: Bool, tool: Item? = none, first: Task? = none }

pub fn Household.missing(self, body: Body, task: Task) -> Missing? {
  var missing = Missing {
    knowledge: not @knows(@head_on(body), task.fact),
    ability: body.ability != task.ability,
  }

  if task.tool is some(tool) and @holder(tool) != body { missing.tool = tool }
  if prerequisite(task) is some(first) and @is_to_do(first) { missing.first = first }
  if missing == (Missing { knowledge: false, ability: false }) { none } else { missing }
}

// The claims' own account of what a task takes. It mustn't call `missing`, which it checks.
pub spec fn Household.lacks_exactly(self, body: Body, task: Task, lacks: Missing) -> Bool {
  knows_how = @knows(@head_on(body), task.fact)
  able = body.ability == task.ability
  equipped = if task.tool is some(tool) { @holder(tool) == body } else { true }
  in_order = if prerequisite(task) is some(first) {
    @done.has(first) or not @agenda.has(first)
  } else {
    true
  }

  lacks.knowledge == (not knows_how)
    and lacks.ability == (not able)
    and lacks.tool == (if equipped { none } else { task.tool })
    and lacks.first == (if in_order { none } else { prerequisite(task) })
}

pub spec fn Household.is_fit(self, body: Body, task: Task) -> Bool {
  @lacks_exactly(body, task, Missing { knowledge: false, ability: false })
}

// Goes to the task's room and does it, or else returns what's missing.
pub fn Household.attempt(edit self, body: Body, task: Task) -> Missing? {
  proved require @agenda.has(task)

  claim (result is none) == (old self).is_fit(body, task)
  claim if result is none { @done == old @done + [task] } else { identical(self, old self) }
  claim if result is some(lacks) { (old self).lacks_exactly(body, task, lacks) }

  if @missing(body, task) is some(missing) { return missing }
  @walk(body, task.room)
  @done.push(task)

  // One prize goes to the head that won it, and the other to the body.
  if task is :parrot { @learned.push((@head_on(body), :combination)) }
  if task is :safe { @holders[Int(Item.teapot)] = body }
  none
}
