import ./household { Household }

fn refusal_text(refusal: Refusal) -> Text {
  var page = Page()
  refuse(edit page, refusal)
  page.lines.join(" ")
}

test "a refusal's words name just what's missing, for every pair and task" {
  task = each(Task.all)
  var house = Household()
  for body in Body.all { house.walk(body, :hall) }
  for _ in 0..5 {
    house.sneeze(:pip)
    for body in Body.all {
      missing = house.missing(body, task) else continue
      text = refusal_text(:unfit(house.pair(body), task, missing))
      expect text.contains("KNOWLEDGE is missing")
        == not house.knows(house.head_on(body), task.fact)
      expect text.contains("ABILITY is missing") == (body.ability != task.ability)
      expect text.contains("pockets need")
        == (task.tool is some(tool) and house.holder(tool) != body)
      expect text.contains("Somebody must") == (task is :range | :cake)
    }
  }
}

test "a sneeze says where each head lands" {
  var page = Page()
  tell(edit page, :sneezed(Sneeze {
    sneezer: Pair { head: :colonel, body: :cook },
    room: :parlour,
    was_ordered: true,
    was_alone: false,
    was_seen: true,
    landings: [Pair { head: :colonel, body: :colonel }, Pair { head: :pip, body: :cook }],
  }))

  expect page.lines[..3] == [
    "Colonel-on-Cook takes a long, dutiful sniff. ATISHOO!",
    "  * The Colonel's head is home again.",
    "  * Pip's head lands on Cook's body.",
  ]
  expect page.lines.last() == "    INSPECTOR: Bless you. Whoever you are."
}
