// Puts advice into words.
import ./advice
import ./cast { Body }
import ./game { Game, Order }
import ./household { Household }
import ./page { Page, body_name, head_name, pair_name }
import ./scenes

pub fn give(edit page: Page, game: Game) {
  proved require not game.is_over()

  next = advice.advise(game)
  page.say(match next.aim {
    :task(task, pair) =>
      "To {scenes.errand(task)} takes {head_name(pair.head)} on {body_name(pair.body)}. Try:"
    :reunion(head) => "{head_name(head)} ought to be on its own shoulders. Try:"
    :stifling => "{head_name(game.tickled)} is about to sneeze during tea. Try:"
    :dodging(pair) => "{pair_name(pair)} is about to be netted. Try:"
    :sitting_out => "The net is in the way, and he can't hold it for ever. Try:"
    :quick_marks => "Time is short, and no one order would earn more than this. Try:"
    :scraping_through => "Time is short, but this order and one more would pass. Try:"
    :out_of_time => "The rest isn't worth the time that's left. Try:"
    :last_order => "There is time for one more order, and none would earn more than this. Try:"
    :nothing_left => "There is nothing left to do but smile. Try:"
  })

  page.row(spoken(game.house, next.order).upper_ascii())
}

// The line that a player would type to give this order.
fn spoken(house: Household, order: Order) -> Text {
  match order {
    :perform(body, task) => "{address(house, body)}, {scenes.errand(task)}"
    :go(body, room) => "{address(house, body)}, go to the {room.name}"
    :sneeze(body) => "{address(house, body)}, sneeze"
    :sneeze_at(body, target) => "{address(house, body)}, sneeze at {address(house, target)}"
    :give(body, item, to) => "{address(house, body)}, give the {item.name} to {address(house, to)}"
    :fetch(body, item) => "{address(house, body)}, fetch the {item.name}"
    :fetch_from(body, item, from) =>
      "{address(house, body)}, fetch the {item.name} from {address(house, from)}"
    :wait => "wait"
    :let_in => "ready"
    :show_out => "goodbye"
  }
}

fn address(house: Household, body: Body) -> Text {
  if house.pair(body).is_matched() { body.name } else { "{body.name}'s body" }
}
