// What each body does when it's left to itself, whoever's head it has on.
import ./cast { Body, Item, Room }
import ./household { Household }

pub type Urge = stray(Room) | pilfer(item: Item, from: Body) | restore(Item) | fidget

// `busy` is the body that has just been given an order. A body that can't indulge its habit
// fidgets.
pub fn urge(house: Household, body: Body, busy: Body?) -> Urge {
  here = house.room_of(body)
  match body {
    :maud => {
      for item in Item.all {
        if house.holder(item) is some(from) and from != body and house.room_of(from) == here {
          return :pilfer(item, from)
        }
      }

      :fidget
    }
    :colonel => :stray(Room.all[(Int(here) + 1) % Room.all.size])
    :grimble => {
      for item in Item.all {
        if house.holder(item) is some(from) and from != item.keeper { return :restore(item) }
      }

      :fidget
    }
    :cook => if here is :kitchen { :fidget } else { :stray(:kitchen) }
    :pip => {
      excitement = house.room_of(busy else return :fidget)
      if excitement == here { :fidget } else { :stray(excitement) }
    }
  }
}
