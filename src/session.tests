import ./afternoons { Stretch }
import ./agenda { Task }
import ./cast { Body, Fact, Item }
import ./scenes
import ./sentences { Mention, Query, Sentence, Style }
import ./typing { after_typing, blank_looks, hear }

// A session keeps these to itself, so other modules' tests see them through here.
pub fn game_of(session: Session) -> read Game { session.game }
pub fn they_of(session: Session) -> Pair? { session.they }

// A conversation that begins partway through a drawn game.
pub fn partway(seed: Int, day: Day, stretches: [Stretch]) -> Session {
  Session { game: afternoons.unfinished(seed, day, stretches) }
}

// Says the line, and answers whatever the narrator asks about it.
pub fn insist(edit session: Session, line: Str) {
  _ = session.reply(line)
  while session.pending is some((_, question)) {
    _ = session.reply(if question is :who { "cook's body" } else { "body" })
  }
}

test "heading somewhere doesn't say which half" {
  var session = Session(1)
  expect hear(edit session, "cook, head to the cellar")
    .starts_with("Which half of Cook do you mean?")
  expect hear(edit session, "body").starts_with("Pip-on-Cook bustles to the cellar.")
}

test "heading on somewhere doesn't say which half" {
  way = each("head on down to the cellar", "head on up to the cellar", "head on into the cellar")
  var session = Session(1), parted = after_typing(1, "grimble b, sneeze")
  expect hear(edit session, "cook, {way}").starts_with("Which half of Cook do you mean?")
  expect hear(edit session, "body").starts_with("Pip-on-Cook bustles to the cellar.")
  expect session.game.turn == 1
  expect hear(edit parted, "they {way}").starts_with("Which half of Cook-on-Grimble do you mean?")
}

test "a head that's said to be on a body does say which half" {
  var session = Session(1)
  expect hear(edit session, "cook, head on grimble's body, go to the cellar")
    .starts_with("Cook-on-Grimble glides to the cellar.")
}

test "a half that's said of one person isn't given to another" {
  var session = Session(1)
  _ = hear(
    edit session,
    each("pip's head's body, sneeze at maud", "cook's body, head to maud and sneeze"),
  )
  expect session.game.turn == 0
}

test "a question costs nothing, even if it doesn't begin as one" {
  var session = Session(1)
  _ = hear(
    edit session,
    each(
      "cook's body, what is in the cellar?",
      "ask pip's body what is up the chimney",
      "cook's body knows to sneeze",
      "wait, what?",
      "ready?",
    ),
  )
  expect session.game.turn == 0
}

test "PLEASE doesn't turn an order into a question, or a question into an order" {
  (line, plain) = each(
    ("please ask pip's body to unblock the chimney", "pip's body, unblock the chimney"),
    ("please, ask pip's body to unblock the chimney", "pip's body, unblock the chimney"),
    ("please ask cook about the cake", "ask cook"),
  )
  var session = Session(1), twin = Session(1)
  expect hear(edit session, line) == hear(edit twin, plain) and session.game.turn == twin.game.turn
}

test "a name with three people in it is refused" {
  var session = Session(1)
  line = each("cook on pip on grimble, sneeze", "maud's body, sneeze at cook on pip on grimble")
  expect hear(edit session, line).starts_with("Five heads look blank.")
  expect hear(edit session, "look").contains("3:00")
}

test "each task can be ordered in the words of the list" {
  task = each(Task.all)
  expect parser.parse(scenes.errand(task)) == :order(Draft { action: :perform(task) })
}

type Babble =
  | cook
  | pip
  | maud
  | they
  | head
  | body
  | of
  | on
  | sneeze
  | give
  | fetch
  | go
  | ask
  | look
  | hint
  | wait
  | ready
  | keys
  | teapot
  | hall
  | chimney
  | tea
  | zzz

test "any babble gets a reply that fits the screen" (
  seed: Int,
  day: Day,
  lines: List<List<Babble>>,
) {
  var session = Session(seed, day)
  for words in lines {
    if session.is_over() { break }
    reply = session.reply(words.map(word => word.name).join(" "))
    expect reply.lines.is_empty() == words.is_empty()
    expect reply.lines.all(line => line.size <= 78)
  }
}

test "any text gets a reply that's safe to print" (line: Text) {
  var session = Session(1)
  expect not session.reply(line).lines.join(" ").chars.any(char => char.is_unsafe_to_print())
}

test "the safe says who has learned the combination, wherever that head goes" {
  var session =
    after_typing(1, "grimble b fetch toffee / grimble b parrot" + each("", " / grimble b sneeze"))
  text = hear(edit session, each("look at the safe", "ask about the safe"))
  expect text.contains("Cook's head knows the combination") and not text.contains("forgotten")
}

test "the new chores aren't the ordinary day's" {
  errand = scenes.errand(each(Task.clock, :portrait, :piano, :shell, :drain, :boiler))
  var session = Session(1)
  expect hear(edit session, each("pip b, ", "") + errand).ends_with("is not on today's list.")
  expect session.pending is none and hear(edit session, "look").contains("3:00")
  expect not hear(edit session, "list").contains(errand)
  expect hear(edit session, "ask about {errand}").starts_with("That has been seen to")
}

test "on the ordinary day, ASK gives none of the new secrets" {
  var session = Session(1)
  expect hear(edit session, "ask")
    == [
      "Aunt Maud's head knows what is stuffed up the chimney and how to pour for a Government man.",
      "The Colonel's head knows how to light a fire in a monsoon and how to get a field gun out of a bog.",
      "Grimble's head knows which cellar wall is false and where the deeds are filed.",
      "Cook's head knows the recipe for seed cake, the recipe for crumpets and the one word that shocks the parrot.",
      "Pip's head knows the one word that shocks the parrot and where the ferret takes things.",
    ].join(" ")
}

test "ASK and LOOK tell of the named person's own halves, wherever those are" (
  seed: Int,
  day: Day,
  stretches: List<Stretch>,
) {
  var session = partway(seed, day, stretches)
  house = session.game.house
  for head in Head.all {
    (name, body) = (head.name, head.own_body)
    for (line, tells_of_head, tells_of_body) in [
      ("ask {name}", true, false),
      ("ask {name}'s head", true, false),
      ("ask {name}'s body", false, false),
      ("look at {name}", true, true),
      ("look at {name}'s head", true, false),
      ("look at {name}'s body", false, true),
      ("{name}", true, true),
    ] {
      text = hear(edit session, line).lower_ascii()
      title = head.title.lower_ascii()
      expect text.contains("{title}'s head knows") == tells_of_head
      expect text.contains("{title}'s body has {body.ability.need}") == tells_of_body
      for fact in Fact.all {
        is_needed = Task.all.any(task => task.fact == fact and house.agenda.has(task))
        expect text.contains(fact.topic.lower_ascii())
          == (tells_of_head and is_needed and house.knows(head, fact))
      }

      for item in Item.all {
        expect text.contains("the {item.name}") == (tells_of_body and house.holder(item) == body)
      }
    }
  }

  expect hear(edit session, "ask")
    == Head.all.map(head => hear(edit session, "ask {head.name}")).join(" ")
}

test "the head on a body can be asked what it knows" {
  var session = Session(1)
  expect hear(edit session, "ask the head on cook's body").starts_with("Pip's head knows")
}

test "the head on a whole pair is nobody's name" {
  var session = Session(1)
  expect hear(edit session, each("ask", "look at") + " the head on cook-on-grimble") == blank_looks
  expect hear(edit session, "ask the head on cook").starts_with("Pip's head knows")
  expect hear(edit session, "ask cook-on-grimble").starts_with("Cook's head knows")
}

test "a head is the same head, however it's named" (seed: Int, day: Day, stretches: List<Stretch>) {
  var session = partway(seed, day, stretches)
  for body in Body.all {
    (head, owner) = (session.game.house.head_on(body), body.owner)
    expected = hear(edit session, "ask {head.name}'s head")
    for name in [
      "the head of {head.title}",
      "{head.title}'s head on {owner.title}'s body",
      "the head on {owner.title}",
      "the head on {owner.title}'s body",
      "the head of {owner.title}'s body",
    ] {
      for line in ["ask {name}", "look at {name}", "what does {name} know?", name] {
        expect hear(edit session, line) == expected
      }
    }
  }
}

test "ASK and LOOK don't take a pair on trust" {
  var session = Session(1)
  expect hear(edit session, each("ask cook-on-pip", "look at cook-on-pip"))
    == "Cook's head isn't on Pip's body. Do keep up."
  expect hear(edit session, "ask cook-on-grimble").starts_with("Cook's head knows")
}

test "a pair that doesn't exist gets the same answer as in an order" (
  seed: Int,
  day: Day,
  stretches: List<Stretch>,
  head: Head,
) {
  var session = partway(seed, day, stretches)
  for body in Body.all {
    if session.game.house.head_on(body) == head { continue }
    for name in [
      "{head.name}-on-{body.name}",
      "{head.title}'s head on {body.owner.title}'s body",
      "the head of {head.title} on {body.owner.title}",
      "the head on {head.name}-on-{body.name}",
    ] {
      expected = hear(edit session, "cook's body, sneeze at {name}")
      expect expected.ends_with(
        if name.starts_with("the head on") { blank_looks } else { "Do keep up." }
      )
      for line in [
        "ask {name}",
        "ask {name} about the cake",
        "look at {name}",
        "who is {name}?",
        name,
      ] {
        expect hear(edit session, line) == expected
      }
    }
  }
}

test "what HELP says takes no time takes none" {
  (line, expected) = each(
    ("look", "POCKETS"),
    ("list", "[ ] bake the cake"),
    ("ask", "Pip's head knows"),
    ("ask cook", "Cook's head knows"),
    ("look at cook", "it goes back to the kitchen"),
    ("look at the safe", "It takes nimble fingers, and a head that knows the combination"),
    ("hint", "Try:"),
    ("help", "These take no time."),
    ("quit", "You slip out"),
  )
  var session = Session(1)
  expect hear(edit session, line).contains(expected)
  expect session.game.turn == 0 and session.game.house == Game(1).house
}

test "a drawn line gets just the questions that it needs, and then does what it says" (
  seed: Int,
  day: Day,
  said: List<Sentence>,
) {
  // The twin is handed each order with no words in between.
  var session = Session(seed, day), twin = Session(seed, day)
  for sentence in said {
    if session.is_over() { break }
    house = twin.game.house
    var reply = session.reply(sentence.line(house)), expected = Page()
    for (question, answer) in sentence.questions(house) {
      expect reply.lines[0] == question
      reply = session.reply(answer)
    }

    if sentence.needless_chore(house) is some(task) {
      narrator.refuse(edit expected, :not_today(task))
    } else {
      twin.play(edit expected, sentence.order())
    }

    expect reply.lines == expected.lines
    expect session.game.house == twin.game.house and session.game.turn == twin.game.turn
  }
}

test "no order is carried out once it's made into a question" (
  seed: Int,
  day: Day,
  sentence: Sentence,
  query: Query,
  place: u8,
) {
  house = Game(seed, day).house
  for line in [sentence.line(house), "wait", "ready", "quit"] {
    var session = Session(seed, day)
    insist(edit session, query.put_into(line, place))
    expect session.game.turn == 0 and not session.is_over()
  }
}

test "a roundabout line does what it says, or else nothing" (
  seed: Int,
  day: Day,
  sentence: Sentence,
  bystander: Mention,
) {
  var twin = Session(seed, day), expected = Page()
  house = copy twin.game.house
  twin.play(edit expected, sentence.order())
  for line in sentence.roundabout_lines(house, bystander) {
    var session = Session(seed, day)
    var reply = session.reply(line)
    for (question, answer) in sentence.questions(house) {
      if reply.lines[0] == question { reply = session.reply(answer) }
    }

    expect session.game.turn == 0 or reply.lines == expected.lines
  }
}

test "an order isn't carried out on somebody who wasn't named" {
  (line, expected) = each(
    ("colonel b, sneeze at her", "Say who, and at whom"),
    ("pip b, sneeze at", "Say who, and at whom"),
    ("give the matches to her, pip b", "Say what, and to whom"),
    ("pip b, take the keys from her", "Say who and what"),
  )
  var session = after_typing(1, "cook b, go to the hall")
  expect hear(edit session, line).starts_with(expected) and session.game.turn == 1
}

test "HER and HIS can still say whose, and AT needn't lead to a person" {
  (lines, plain) = each(
    ("grimble b, give her keys to pip b", "grimble b, give the keys to pip b"),
    ("cook, go to the cellar / her head", "cook h, go to the cellar"),
    ("pip b, unblock her chimney", "pip b, unblock the chimney"),
    ("pip b, go to his study", "pip b, go to the study"),
    ("pip b, sneeze at his aunt / body", "pip b, sneeze at maud b"),
    ("pip b, sneeze at the pepper", "pip b, sneeze"),
    ("get pip b to fetch her keys", "pip b, fetch the keys"),
    ("tell her to sneeze / pip b", "pip b, sneeze"),
    ("send her to the hall / pip b", "pip b, go to the hall"),
  )
  game = after_typing(1, lines).game
  expect game.turn == 1 and game.house == after_typing(1, plain).game.house
}

test "two orders on a line aren't carried out as a third" {
  var session = Session(1)
  joint = each(".", ";", ",", " and")
  expect hear(edit session, "cook b, sneeze{joint} maud b, sneeze.") == blank_looks
  expect session.game.turn == 0
  _ = hear(edit session, "pip b, go to the kitchen and unblock the chimney")
  expect session.game.turn == 1 and session.game.house.done == [:chimney]
}

test "a swap of two people is one order" {
  var session = Session(1), twin = Session(1)
  expect hear(edit session, "pip b, sneeze and swap cook b and maud b") == blank_looks
  expect hear(edit session, "swap cook b and maud b")
    == hear(edit twin, "pip-on-cook, sneeze at colonel-on-maud")
  expect session.game.turn == 1
}
