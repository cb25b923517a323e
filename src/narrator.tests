import ./household { Household }

fn refusal_text(refusal: Refusal) -> Text {
  var page = Page()
  refuse(edit page, refusal)
  page.lines.join(" ")
}

test "a refusal's words name just what's missing, for every pair and task" {
  task = each(Task.all)
  var house = Household()
  for body in Body.all { house.walk(body, :hall) }
  for _ in 0..5 {
    house.sneeze(:pip)
    for body in Body.all {
      missing = house.missing(body, task) else continue
      text = refusal_text(:unfit(house.pair(body), task, missing))
      expect text.contains("KNOWLEDGE is missing")
        == not house.knows(house.head_on(body), task.fact)
      expect text.contains("ABILITY is missing") == (body.ability != task.ability)
      expect text.contains("The head knows how, and the body is able.")
        == not text.contains("is missing")
      expect text.contains("pockets need")
        == (task.tool is some(tool) and house.holder(tool) != body)
      expect text.contains("Somebody must") == (task is :range | :cake)
    }
  }
}

test "a sneeze says where each head lands" {
  var page = Page()
  tell(edit page, :sneezed(Sneeze {
    sneezer: Pair { head: :colonel, body: :cook },
    room: :parlour,
    was_ordered: true,
    was_alone: false,
    was_seen: true,
    landings: [Pair { head: :colonel, body: :colonel }, Pair { head: :pip, body: :cook }],
  }))

  expect page.lines[..3] == [
    "Colonel-on-Cook takes a long, dutiful sniff. ATISHOO!",
    "  * The Colonel's head is home again.",
    "  * Pip's head lands on Cook's body.",
  ]
  expect page.lines.last() == "    INSPECTOR: Bless you. Whoever you are."
}

// Four different people, so that a head can't be mistaken for a body, or a giver for a taker.
const pip_on_maud = Pair { head: :pip, body: :maud }
const cook_on_grimble = Pair { head: :cook, body: :grimble }

test "a refusal blames the head for the knowledge, and the body for the ability" {
  missing = Missing { knowledge: true, ability: true, tool: :matches, first: :chimney }
  expect refusal_text(:unfit(pip_on_maud, :range, missing))
    == [
      "Pip-on-Maud can't light the range.",
      "The KNOWLEDGE is missing: Pip's head doesn't know how to light a fire in a monsoon.",
      "The ABILITY is missing: it takes heatproof hands, and Aunt Maud's body is merely nimble.",
      "Those pockets need the matches in them.",
      "Somebody must unblock the chimney first.",
    ].join(" ")
}

test refusal_text {
  :already_done(:cake)                 => "Nobody is going to bake the cake twice."
  :not_today(:drain)                   => "There's no need to clear the drain. That has been seen to, and is not on today's list."
  :already_there(pip_on_maud, :hall)   => "Pip-on-Maud is in the hall already."
  :already_holding(pip_on_maud, :keys) => "Pip-on-Maud has the keys already."
  :not_holding(pip_on_maud, :keys)     => "Pip-on-Maud tries every pocket, and finds no keys."
  :locked_away(:teapot)                => "The teapot is still in the safe."
  :same_person(pip_on_maud)            => "That takes two, and both of those are Pip-on-Maud."
  :netted(pip_on_maud, none)           => "Pip-on-Maud is in the net, and can do nothing but SNEEZE, at nobody."
  :inspector_not_here                  => "That must wait for the Inspector. To let him in now, type READY."
  :inspector_here                      => "He is in already. To show him out, type GOODBYE."
}

fn told(event: Event) -> Text {
  var page = Page()
  tell(edit page, event)
  page.lines.join(" ")
}

test "an order is told of the pair, and a habit of the body" {
  expect told(:walked(pip_on_maud, :hall)) == "Pip-on-Maud sails to the hall."
  expect told(:performed(pip_on_maud, :safe)).starts_with("Pip-on-Maud murmurs")
  expect told(:handed(pip_on_maud, :keys, cook_on_grimble))
    == "Pip-on-Maud hands the keys to Cook-on-Grimble."
  expect told(:strayed(Pair { head: :pip, body: :cook }, :kitchen))
    == "From force of habit, Cook's body bustles off to the kitchen."
  expect told(:pilfered(pip_on_maud, :keys, cook_on_grimble))
    == "From force of habit, Aunt Maud's body relieves Cook-on-Grimble of the keys."

  delivery = told(:restored(cook_on_grimble, :handkerchief, pip_on_maud))
  expect delivery.contains("Grimble's body collects the handkerchief")
  expect delivery.contains("a delivery to Aunt Maud's body")
}
