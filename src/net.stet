// Where and when the Inspector's colleague searches on Thursday, and whom he nets.
import ./cast { Body, Room }
import ./household { Household }

// No tickle or habit comes after any of these orders.
pub table room_searched_after(order_number: Int) -> Room? {
  4    => :study
  8    => :hall
  12   => :kitchen
  16   => :cellar
  else => none
}

pub fn quarry(house: Household, room: Room) -> Body? {
  Body.all.first_where(body => house.room_of(body) == room and not house.pair(body).is_matched())
}
