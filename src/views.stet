// What the player can look at. None of it takes any time.
import ./agenda { Task }
import ./cast { Body, Fact, Head }
import ./game { Game, arrival_turn, last_turn }
import ./household { Household }
import ./page { Page, body_name, capitalized, head_name, listed, pair_name, short_name }
import ./scenes

// Play begins at three o'clock, and the Inspector comes at four.
fn clock(game: Game) -> Text {
  minutes = game.turn * 60 / arrival_turn
  time = "{3 + minutes / 60}:{(minutes % 60).zero_pad(2)}"
  if game.is_teatime() {
    "{time}, and {(last_turn - game.turn).with_noun("order", "orders")} until he leaves"
  } else {
    "{time}, and {(arrival_turn - game.turn).with_noun("order", "orders")} until tea"
  }
}

fn columns(head: Str, body: Str, room: Str, pockets: Str) -> Text {
  "{head.pad_end(9)}{body.pad_end(18)}{room.pad_end(9)}{pockets}"
}

pub fn board(edit page: Page, game: Game) {
  house = game.house
  page.row(columns("HEAD", "BODY", "ROOM", "POCKETS"))
  for body in Body.all {
    page.row(
      columns(
        short_name(house.head_on(body)),
        "{short_name(body.owner)} ({body.ability.name})",
        house.room_of(body).name,
        house.pockets(body).map(item => item.name).join(", "),
      )
    )
  }

  page.say("{clock(game)}.")
  if game.netted is some(body) { page.say("{pair_name(house.pair(body))} is in the net.") }
  for warning in forecast(game) { page.say(warning) }
}

// Nothing is forecast for the last turn, since the game ends before it could happen.
fn forecast(game: Game) -> List<Text> {
  var warnings = List<Text>()
  wait = game.orders_until_sneeze()
  if game.turn + wait < last_turn {
    is_armed = game.house.holder(:handkerchief) == game.house.body_under(game.tickled)
    what = if is_armed { "will need its handkerchief" } else { "will sneeze" }
    warnings.push("{head_name(game.tickled)} {what} {countdown(wait)}.")
  }

  if game.turn + 1 < last_turn and game.restless() is some(body) {
    warnings.push("{body_name(body)} is restless.")
  }

  if game.next_search() is some((room, orders)) {
    warnings.push("The {room.name} will be searched {countdown(orders)}.")
  }

  warnings
}

fn countdown(orders: Int) -> Text {
  if orders == 1 { "after the NEXT order" } else { "in {orders} orders" }
}

pub fn task_list(edit page: Page, game: Game) {
  for task in game.house.agenda.tasks() {
    if task.kind is :request and not game.is_teatime() { continue }
    tick = if game.house.done.has(task) { "x" } else { " " }
    tool = if task.tool is some(item) { ", with the {item.name}" } else { "" }
    page.row("[{tick}] {scenes.errand(task).pad_end(22)} head: knows {task.fact.topic}")
    if not game.house.done.has(task) {
      page.row("    {"({task.room.name})".pad_end(22)} body: {task.ability.name}{tool}")
    }
  }
}

pub fn explain(edit page: Page, game: Game, task: Task) {
  page.say(
    if not game.house.is_to_do(task) {
      "That has been seen to, and is best not looked at closely."
    } else if task.kind is :request and not game.is_teatime() {
      "Nothing is wrong with that. Yet."
    } else {
      clue = if task is :safe { " {who_knows_combination(game.house)}" } else { "" }
      "{scenes.trouble(task)}{clue} It takes {task.ability.need}, and a head that knows "
        + "{task.fact.topic}."
    }
  )
}

fn who_knows_combination(house: Household) -> Text {
  match Head.all.first_where(each => house.knows(each, :combination)) {
    some(head) => "{capitalized(head_name(head))} knows the combination."
    none => "Everyone has forgotten the combination, except the parrot."
  }
}

// A head keeps quiet about secrets that none of the day's tasks needs.
pub fn knowledge(edit page: Page, house: Household, head: Head) {
  needed = house.agenda.tasks().map(task => task.fact)
  topics = Fact.all
    .filter(fact => needed.has(fact) and house.knows(head, fact))
    .map(fact => copy fact.topic)
  page.say("{head_name(head)} knows {listed(topics)}.")
}

table habit(body: Body) -> Str {
  :maud    => "picks the pocket of anyone in the room"
  :colonel => "patrols to the next room: parlour, study, hall, kitchen, cellar"
  :grimble => "returns a borrowed thing to its proper pocket"
  :cook    => "goes back to the kitchen"
  :pip     => "runs to whoever was just given an order"
}

pub fn physique(edit page: Page, house: Household, body: Body) {
  pockets = house.pockets(body).map(item => "the {item.name}")
  page.say(
    "{body_name(body)} has {body.ability.need}, and {listed(pockets)} in its pockets. When it's "
      + "restless, it {habit(body)}."
  )
}
