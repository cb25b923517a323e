// Which head is on which body, where each body is, and who knows and holds what.
import arrays
import ./cast { Body, Fact, Head, Item, Pair, Room }

pub type Household {
  heads: [Head; 5],     // by body
  rooms: [Room; 5],     // by body
  holders: [Body?; 5],  // by item
  learned: List<(Head, Fact)> = [],
}
  // Each body has one place for a head, and each head is in exactly one of those places.
  claim every head: Head { @heads.count(each => each == head) == 1 }

// Everyone is in one piece, and alone in their usual room.
pub fn Household.new() -> Household {
  Household {
    heads: arrays.map(Body.all, body => body.owner),
    rooms: arrays.map(Body.all, body => body.haunt),
    holders: arrays.map(Item.all, first_holder),
  }
}

fn first_holder(item: Item) -> Body? {
  if item.starts_in_pocket { item.keeper } else { none }
}

pub fn Household.head_on(self, body: Body) -> Head { @heads[Int(body)] }

pub fn Household.body_under(self, head: Head) -> Body {
  claim never panics
  claim every body: Body { (@head_on(body) == head) == (body == result) }

  Body.all[@heads.find(head) else panic("every head is on a body")]
}

pub fn Household.pair(self, body: Body) -> Pair { Pair { head: @head_on(body), body } }
pub fn Household.matched_count(self) -> Int { Body.all.count(body => @pair(body).is_matched()) }
pub fn Household.room_of(self, body: Body) -> Room { @rooms[Int(body)] }
pub fn Household.holder(self, item: Item) -> Body? { @holders[Int(item)] }

pub fn Household.pockets(self, body: Body) -> List<Item> {
  Item.all.filter(item => @holder(item) == body)
}

pub fn Household.knows(self, head: Head, fact: Fact) -> Bool {
  fact.first_known_by.has(head) or @learned.has((head, fact))
}

pub fn Household.is_alone(self, body: Body) -> Bool {
  Body.all.all(other => other == body or @room_of(other) != @room_of(body))
}

pub fn Household.walk(edit self, body: Body, room: Room) { @rooms[Int(body)] = room }

pub fn Household.hand_over(edit self, item: Item, to: Body) {
  require @holder(item) is not none

  @holders[Int(item)] = to
}

// A sneeze catches everyone in the room. With nobody else there, it catches the next body in order
// of precedence, wherever that is.
pub fn Household.is_caught(self, sneezer: Body, body: Body) -> Bool {
  @room_of(body) == @room_of(sneezer) or (@is_alone(sneezer) and body == sneezer.next())
}

// Each head that's caught moves to the next body that's caught, and the last moves to the first.
pub fn Household.sneeze(edit self, sneezer: Body) {
  claim @head_on(sneezer) != (old self).head_on(sneezer)
  claim every body: Body {
    (@head_on(body) != (old self).head_on(body)) == (old self).is_caught(sneezer, body)
  }

  // Knowledge goes with the head, and belongings stay with the body.
  claim every head: Head, fact: Fact { @knows(head, fact) == (old self).knows(head, fact) }
  claim every item: Item { @holder(item) == (old self).holder(item) }
  claim every body: Body { @room_of(body) == (old self).room_of(body) }

  caught = arrays.map(Body.all, body => @is_caught(sneezer, body))
  @heads = arrays.map(Body.all, body => @head_on(donor(caught, body)))
}

// The body whose head lands on `body`: the nearest one before it, round the ring of those caught.
fn donor(caught: [Bool; 5], body: Body) -> Body {
  if not caught[Int(body)] { return body }
  for back in 1..5 {
    at = (Int(body) + 5 - back) % 5
    if caught[at] { return Body.all[at] }
  }

  body
}
