// Puts the game's events and refusals into words.
import ./agenda { Task }
import ./cast { Body, Pair }
import ./game { Event, Refusal, Sneeze }
import ./household { Missing }
import ./page { Page, body_name, capitalized, head_name, pair_name }
import ./scenes

pub fn tell(edit page: Page, event: Event) {
  match event {
    :performed(pair, task) => page.say("{pair_name(pair)} {scenes.triumph(task)}")
    :walked(pair, room) => page.say("{pair_name(pair)} {gait(pair.body)} to the {room.name}.")
    :handed(from, item, to) =>
      page.say("{pair_name(from)} hands the {item.name} to {pair_name(to)}.")
    :sneezed(sneeze) => tell_sneeze(edit page, sneeze)
    :stifled(pair) => page.say(
      "Ah... ah... mmf. {capitalized(pair_name(pair))} gets the handkerchief there in time. Five "
        + "heads rise an inch, and settle."
    )
    :strayed(pair, room) => page.say(
      "From force of habit, {body_name(pair.body)} {gait(pair.body)} off to the {room.name}."
    )
    :pilfered(thief, item, from) => page.say(
      "From force of habit, {body_name(thief.body)} relieves {pair_name(from)} of the {item.name}."
    )
    :restored(butler, item, to) => {
      pocket = if to == butler { "its own waistcoat" } else { body_name(to.body) }
      page.say(
        "From force of habit, {body_name(butler.body)} collects the {item.name} on a salver, makes "
          + "a delivery to {pocket}, and is back before anyone has seen it go."
      )
    }
    :fidgeted(pair) => page.say("{body_name(pair.body)} {fidget(pair.body)}.")
    :searched(room, some(pair)) => page.say(
      "Mr Lunge searches the {room.name}. SWISH! {pair_name(pair)} is in the net, and is given a label."
    )
    :searched(room, none) => page.say(
      "Mr Lunge searches the {room.name}, and finds nobody with the wrong head. He nets a cushion, to keep his hand in."
    )
    :released(pair) => page.say("Mr Lunge lets {pair_name(pair)} out of the net, with a caution.")
    :colleague_left => page.say(
      "Mr Lunge hears a cab. He furls his net and leaves by the back door, as he is not allowed cake."
    )
    :waited => page.say("Everyone stands about, breathing carefully.")
    :inspector_arrived => tell_arrival(edit page)
  }
}

table gait(body: Body) -> Str {
  :maud    => "sails"
  :colonel => "marches"
  :grimble => "glides"
  :cook    => "bustles"
  :pip     => "scampers"
}

table fidget(body: Body) -> Str {
  :maud    => "finds no pocket to pick, and makes do with a teaspoon"
  :colonel => "marks time"
  :grimble => "finds nothing out of place, and dusts its head"
  :cook    => "wipes down the kitchen table"
  :pip     => "stands on one leg"
}

fn tell_sneeze(edit page: Page, sneeze: Sneeze) {
  sneezer = capitalized(pair_name(sneeze.sneezer))
  cause = if sneeze.was_ordered {
    "{sneezer} takes a long, dutiful sniff."
  } else {
    "In the {sneeze.room.name}, the tickle gets the better of {pair_name(sneeze.sneezer)}."
  }

  flight = if sneeze.was_alone {
    "With nobody near, the sneeze goes looking for company."
  } else {
    ""
  }

  page.say("{cause} ATISHOO! {flight}")
  for pair in sneeze.landings {
    landing = if pair.is_matched() { "is home again" } else { "lands on {body_name(pair.body)}" }
    page.bullet("{head_name(pair.head)} {landing}.")
  }

  if sneeze.freed is some(pair) {
    page.say(
      "Mr Lunge looks again, finds nothing wrong with {pair_name(pair)}, and has to let go of the net."
    )
  }

  if sneeze.was_seen {
    page.say("The Inspector watches a head go by, and makes a note.")
    page.quote("Inspector", "Bless you. Whoever you are.")
  }
}

fn tell_arrival(edit page: Page) {
  page.say(
    "FOUR O'CLOCK. The bell rings. Inspector Threadgold of the Ministry of Households walks "
      + "through to the parlour, and things go wrong in the following order."
  )
  for task in Task.all {
    if task.kind is :request { page.bullet(scenes.trouble(task)) }
  }

  page.say("He leaves at half past. He had better not see anyone sneeze in that parlour.")
}

pub fn refuse(edit page: Page, refusal: Refusal) {
  match refusal {
    :unfit(pair, task, missing) => tell_missing(edit page, pair, task, missing)
    :already_done(task) => page.say("Nobody is going to {scenes.errand(task)} twice.")
    :not_today(task) => page.say(
      "There's no need to {scenes.errand(task)}. That has been seen to, and is not on today's list."
    )
    :already_there(pair, room) => page.say("{pair_name(pair)} is in the {room.name} already.")
    :already_holding(pair, item) => page.say("{pair_name(pair)} has the {item.name} already.")
    :not_holding(pair, item) =>
      page.say("{pair_name(pair)} tries every pocket, and finds no {item.name}.")
    :locked_away(item) => page.say("The {item.name} is still in the safe.")
    :same_person(pair) => page.say("That takes two, and both of those are {pair_name(pair)}.")
    :netted(pair, also) => {
      page.say("{pair_name(pair)} is in the net, and can do nothing but SNEEZE, at nobody.")
      if also is some(reason) { refuse(edit page, reason) }
    }
    :inspector_not_here =>
      page.say("That must wait for the Inspector. To let him in now, type READY.")
    :inspector_here => page.say("He is in already. To show him out, type GOODBYE.")
  }
}

fn tell_missing(edit page: Page, pair: Pair, task: Task, missing: Missing) {
  page.say("{pair_name(pair)} can't {scenes.errand(task)}.")
  if missing.knowledge {
    page.say("The KNOWLEDGE is missing: {head_name(pair.head)} doesn't know {task.fact.topic}.")
  }

  if missing.ability {
    page.say(
      "The ABILITY is missing: it takes {task.ability.need}, and {body_name(pair.body)} is merely "
        + "{pair.body.ability.name}."
    )
  }

  if not missing.knowledge and not missing.ability {
    page.say("The head knows how, and the body is able.")
  }

  if missing.tool is some(tool) { page.say("Those pockets need the {tool.name} in them.") }
  if missing.first is some(first) { page.say("Somebody must {scenes.errand(first)} first.") }
}
