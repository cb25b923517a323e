// THEY and THEM as a player meets them, in typed lines.
import ./agenda { Day }
import ./cast { Body, Pair }
import ./game { Game }
import ./page { pair_name }
import ./sentences { Sentence }
import ./session { game_of, they_of }
import ./typing { after_typing, hear, last_reply }

test "THEY are the one whose order was refused" {
  refused = "colonel, hide the still / body"
  expect last_reply(refused).ends_with("Those pockets need the keys in them.")
  expect last_reply("{refused} / they, fetch the keys").starts_with(
    "Grimble-on-Colonel marches to the hall. Cook-on-Grimble hands the keys to Grimble-on-Colonel."
  )
  reply = last_reply("{refused} / they, fetch the keys / they hide the still")
  expect reply.starts_with("Grimble-on-Colonel unlocks the cellar") and reply.contains("3:06")
}

test "at the start there's no THEY yet" {
  line = each(
    "they, sneeze",
    "cook b, sneeze at them",
    "ask them",
    "look at them",
    "them",
    "cook, sneeze at them",
    "take the keys from them",
    "give the keys to them",
    "unblock the chimney / them",
  )
  expect last_reply(line).starts_with("There is no THEY yet.")
  expect last_reply("{line} / pip b / look").contains("3:00")
}

test "a gift with no giver makes THEY the one who had the thing" {
  gift = "cook b, go to the hall / give the matches to them"
  expect last_reply(gift).starts_with(
    "Grimble-on-Colonel marches to the hall. Grimble-on-Colonel hands the matches to Pip-on-Cook."
  )
  reply = last_reply("{gift} / they, go to the kitchen")
  expect reply.starts_with("Grimble-on-Colonel marches to the kitchen.")
  expect reply.contains("Pip      Cook (heatproof)  hall") and reply.contains("3:09")
}

test "THEY outlast the lines that order nobody" {
  reply = last_reply(
    "grimble b, go to the study / look at cook / hint / pip, sneeze / cook-on-pip, sneeze / "
      + "xyzzy / wait / they go to the kitchen"
  )
  expect reply.starts_with("Cook-on-Grimble glides to the kitchen.") and reply.contains("3:09")
}

test "THEM says who is to do it" {
  lines = "pip b, go to the kitchen / unblock the chimney"
  expect last_reply(lines) == "Who is to do that?"
  reply = last_reply("{lines} / them")
  expect reply.starts_with("Maud-on-Pip goes up the kitchen chimney") and reply.contains("3:06")
}

// After either of these THEY are Cook-on-Grimble. The sneeze leaves Cook in one piece, and Pip's
// head on Grimble's body.
const together = "grimble b, go to the study"
const parted = "grimble b, sneeze"

test "ASK THEM tells of the head, and LOOK AT THEM of the body under it too" {
  (start, under) = each((together, "grimble"), (parted, "cook"))
  (secrets, physique) = (last_reply("ask cook"), last_reply("look at {under}'s body"))
  expect last_reply("{start} / ask them") == secrets
  expect last_reply("{start} / " + each("look at them", "them")) == "{secrets} {physique}"
}

test "THEY and THEM are the same person" {
  expect last_reply("{together} / they, sneeze at them")
    == "That takes two, and both of those are Cook-on-Grimble."
}

test "THEY get blank looks in a question, or joined to another name by ON" {
  line = each(
    "they, sneeze?",
    "they-on-pip, sneeze",
    "they-on-grimble, sneeze",
    "cook-on-them, sneeze",
    "they on them, sneeze",
    "sneeze cook's head on them",
    "sneeze pip's body on them",
    "swap them on the body of pip",
    "look at cook-on-them",
  )
  expect last_reply("{together} / {line}").starts_with("Five heads look blank.")
  expect last_reply("{together} / {line} / look").contains("3:03")
}

test "a thing can be taken from THEM, after any lines that cost nothing" {
  lines = "{together} / ask them / look at them / they, sneeze at them / they-on-pip, sneeze / "
    + "they, sneeze?"
  expect last_reply("{lines} / look").contains("3:03")
  expect last_reply("{lines} / colonel b, take the keys from them")
    .starts_with("Cook-on-Grimble hands the keys to Grimble-on-Colonel.")
}

test "THEY can give a thing that's said to belong to either half of them" {
  gift = "they, give {each("cook", "grimble")}'s keys to pip b"
  expect last_reply(gift).starts_with("There is no THEY yet.")
  expect last_reply("{together} / {gift}") == last_reply("{together} / give the keys to pip b")
}

test "THEY can be in the net" {
  lines = "wait / wait / wait / colonel b go study / they, go to the hall"
  expect last_reply(lines, :thursday).starts_with("Grimble-on-Colonel is in the net")
  expect last_reply("{lines} / look", :thursday).contains("3:12")
  reply = last_reply("{lines} / cook b, fetch the matches from them", :thursday)
  expect reply.starts_with(
    "Pip-on-Cook bustles to the study. Grimble-on-Colonel hands the matches to Pip-on-Cook."
  )
  expect reply.contains("3:15")
}

test "once a sneeze has parted THEM, an order asks which half" {
  line = each(
    "they, go to the cellar",
    "they head to the cellar",
    "have them head to the cellar",
    "pip b, sneeze on them",
    "bake the cake / them",
    "they, sneeze / them",
  )
  expect last_reply("{parted} / {line}")
    == "Which half of Cook-on-Grimble do you mean?   1. The HEAD, on Cook's body, in the kitchen   "
      + "2. The BODY, under Pip's head, in the hall"
  expect last_reply("{parted} / {line} / look").contains("3:03")
}

test "either half of THEM can be chosen, and no other" {
  (head, body) = ("Cook bustles", "Pip-on-Grimble glides")
  (lines, expected) = each(
    ("they go cellar / head", head),
    ("they go cellar / cook's head", head),
    ("they h go cellar", head),
    ("they go cellar / 2", body),
    ("they go cellar / grimble's body", body),
    ("they b go cellar", body),
    ("they go cellar / cook's body", head),
    ("they go cellar / grimble's head", "Grimble's head knows"),
  )
  expect last_reply("{parted} / {lines}").starts_with(expected)
}

test "either half of THEM can be chosen by the name of the pair that it's now in" {
  reply = last_reply("{parted} / they go cellar / pip-on-grimble")
  expect reply.starts_with("Pip-on-Grimble glides to the cellar.") and reply.contains("3:06")
}

test "THEM says which half only of someone that they have a half of" {
  expect last_reply("{together} / cook, go to the cellar / them")
    .starts_with("Cook-on-Grimble glides to the cellar.")
  expect last_reply("{together} / pip, go to the cellar / them / body / look").contains("3:03")
}

test "HELP shows THEY on either day, and a hint still gives the name" {
  expect last_reply("help", each(Day.all)).contains("THEY, FETCH THE KEYS        THEY or THEM is")
  expect last_reply("pip b, bake the cake / hint").ends_with("PIP'S BODY, UNBLOCK THE CHIMNEY")
}

test "the pair that was last given an order is remembered as it then was" {
  lines = each(
    "grimble b, go to the study",
    "grimble b, go to the hall",
    "grimble b, clear the drain",
    "grimble b, sneeze at pip b",
    "give the keys to pip b",
    "sneeze at pip / cook / head / body",
  )
  session = after_typing(1, each("", "maud b, bake the cake / ") + lines)
  expect they_of(session) == Pair { head: :cook, body: :grimble }
}

test "nothing but a settled order to somebody changes who is remembered" {
  lines = each(
    "wait / wait / ready / ready / goodbye",
    "look / list / ask / hint / help / bless / quit",
    "ask pip / look at pip / pip b / look at the safe / pip b, go",
    "pip b, xyzzy / pip b, sneeze?",
    "cook-on-pip, sneeze / pip b, sneeze at cook-on-pip",
    "pip, sneeze / pip b, sneeze at cook / give the toffee to cook",
    "bake the cake / give the teapot to pip b / clear the drain",
  )
  before = each("", "grimble b, go to the study", "maud b, bake the cake")
  expect they_of(after_typing(1, "{before} / {lines}")) == they_of(after_typing(1, before))
}

// Where THEM is put in a sentence, and which half the player means if they've come apart.
data Usage { is_actor: Bool, is_target: Bool, means_head: Bool }

test "THEM gets the reply that the full name would, after asking which half if they're apart" (
  seed: Int,
  day: Day,
  first: Body,
  said: List<(Sentence, Usage)>,
) {
  // The twin hears every name in full, and `they` is the test's own record of who is meant.
  opening = "{first.name} b, go to the hall"
  var session = after_typing(seed, opening, day), twin = after_typing(seed, opening, day)
  var they = Game(seed, day).house.pair(first)
  for (drawn, usage) in said {
    house = game_of(twin).house
    meant = if usage.means_head { house.body_under(they.head) } else { they.body }
    full_name = "{house.head_on(meant).name}-on-{meant.name}"
    sentence = drawn.recast(
      if usage.is_actor { meant } else { none },
      if usage.is_target { meant } else { none },
    )

    var lines: List<Text> = [sentence.line(house).lower_ascii()], reply = "", expected = ""
    for (_, answer) in sentence.questions(house) { lines.push(answer) }
    for line in lines {
      reply = hear(edit session, line.replace(full_name, "them"))
      expected = hear(edit twin, line)
    }

    if house.pair(meant) != they {
      for _ in 0..lines.sum(line => line.count(full_name)) {
        expect reply.starts_with("Which half of {pair_name(they)} do you mean?")
        reply = hear(edit session, if usage.means_head { "head" } else { "body" })
      }
    }

    expect reply == expected
    expect game_of(session).house == game_of(twin).house
      and game_of(session).turn == game_of(twin).turn
    if sentence.needless_chore(house) is none { they = house.pair(sentence.actor.body) }
    if session.is_over() { break }

    secrets = hear(edit twin, "ask {they.head.name}")
    physique = hear(edit twin, "look at {game_of(twin).house.body_under(they.head).name}'s body")
    expect hear(edit session, "ask them") == secrets
    expect hear(edit session, "look at them") == "{secrets} {physique}"
  }
}
