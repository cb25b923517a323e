// ASK and LOOK, in typed lines.
import ./afternoons { Stretch }
import ./agenda { Day, Task }
import ./cast { Body, Fact, Head, Item }
import ./session { Session, game_of, partway }
import ./typing { after_typing, blank_looks, hear }

test "ASK and LOOK tell of the named person's own halves, wherever those are" (
  seed: Int,
  day: Day,
  stretches: List<Stretch>,
) {
  var session = partway(seed, day, stretches)
  house = game_of(session).house
  for head in Head.all {
    (name, body) = (head.name, head.own_body)
    for (line, tells_of_head, tells_of_body) in [
      ("ask {name}", true, false),
      ("ask {name}'s head", true, false),
      ("ask {name}'s body", false, false),
      ("look at {name}", true, true),
      ("look at {name}'s head", true, false),
      ("look at {name}'s body", false, true),
      ("{name}", true, true),
    ] {
      text = hear(edit session, line).lower_ascii()
      title = head.title.lower_ascii()
      expect text.contains("{title}'s head knows") == tells_of_head
      expect text.contains("{title}'s body has {body.ability.need}") == tells_of_body
      for fact in Fact.all {
        is_needed = Task.all.any(task => task.fact == fact and house.agenda.has(task))
        expect text.contains(fact.topic.lower_ascii())
          == (tells_of_head and is_needed and house.knows(head, fact))
      }

      for item in Item.all {
        expect text.contains("the {item.name}") == (tells_of_body and house.holder(item) == body)
      }
    }
  }

  expect hear(edit session, "ask")
    == Head.all.map(head => hear(edit session, "ask {head.name}")).join(" ")
}

test "on the ordinary day, ASK gives none of the secrets that only Thursday needs" {
  var session = Session(1)
  expect hear(edit session, "ask")
    == [
      "Aunt Maud's head knows what is stuffed up the chimney and how to pour for a Government man.",
      "The Colonel's head knows how to light a fire in a monsoon and how to get a field gun out of a bog.",
      "Grimble's head knows which cellar wall is false and where the deeds are filed.",
      "Cook's head knows the recipe for seed cake, the recipe for crumpets and the one word that shocks the parrot.",
      "Pip's head knows the one word that shocks the parrot and where the ferret takes things.",
    ].join(" ")
}

test "the safe says who has learned the combination, wherever that head goes" {
  var session =
    after_typing(1, "grimble b fetch toffee / grimble b parrot" + each("", " / grimble b sneeze"))
  text = hear(edit session, each("look at the safe", "ask about the safe"))
  expect text.contains("Cook's head knows the combination") and not text.contains("forgotten")
}

test "the head on a body can be asked what it knows" {
  var session = Session(1)
  expect hear(edit session, "ask the head on cook's body").starts_with("Pip's head knows")
}

test "a head is the same head, however it's named" (seed: Int, day: Day, stretches: List<Stretch>) {
  var session = partway(seed, day, stretches)
  for body in Body.all {
    (head, owner) = (game_of(session).house.head_on(body), body.owner)
    expected = hear(edit session, "ask {head.name}'s head")
    for name in [
      "the head of {head.title}",
      "{head.title}'s head on {owner.title}'s body",
      "the head on {owner.title}",
      "the head on {owner.title}'s body",
      "the head of {owner.title}'s body",
    ] {
      for line in ["ask {name}", "look at {name}", "what does {name} know?", name] {
        expect hear(edit session, line) == expected
      }
    }
  }
}

test "the head on a whole pair is nobody's name" {
  var session = Session(1)
  expect hear(edit session, each("ask", "look at") + " the head on cook-on-grimble") == blank_looks
  expect hear(edit session, "ask the head on cook").starts_with("Pip's head knows")
  expect hear(edit session, "ask cook-on-grimble").starts_with("Cook's head knows")
}

test "ASK and LOOK don't take a pair on trust" {
  var session = Session(1)
  expect hear(edit session, each("ask cook-on-pip", "look at cook-on-pip"))
    == "Cook's head isn't on Pip's body. Do keep up."
  expect hear(edit session, "ask cook-on-grimble").starts_with("Cook's head knows")
}

test "a pair that doesn't exist gets the same answer as in an order" (
  seed: Int,
  day: Day,
  stretches: List<Stretch>,
  head: Head,
) {
  var session = partway(seed, day, stretches)
  for body in Body.all {
    if game_of(session).house.head_on(body) == head { continue }
    for name in [
      "{head.name}-on-{body.name}",
      "{head.title}'s head on {body.owner.title}'s body",
      "the head of {head.title} on {body.owner.title}",
      "the head on {head.name}-on-{body.name}",
    ] {
      expected = hear(edit session, "cook's body, sneeze at {name}")
      expect expected.ends_with(
        if name.starts_with("the head on") { blank_looks } else { "Do keep up." }
      )
      for line in [
        "ask {name}",
        "ask {name} about the cake",
        "look at {name}",
        "who is {name}?",
        name,
      ] {
        expect hear(edit session, line) == expected
      }
    }
  }
}
