import ./cast { Head }
import ./household { Household }
import ./scenes
import ./sentences { Deed, Manner, Mention, Sentence }

const cook = Name { person: :member(:cook) }
const maud = Name { person: :member(:maud) }
const cooks_head = Name { person: :member(:cook), half: :head }
const mauds_body = Name { person: :member(:maud), half: :body }

test "a task can be ordered in many ways" {
  line = each(
    "Cook's head, bake the cake!",
    "cook h cake",
    "COOK’S HEAD: go and bake a seed cake, please",
    "tell the head of cook to make the cake",
    "ask cooks head to bake",
  )
  expect parse(line) == :order(Draft { action: :perform(:cake), actor: cooks_head })
}

test "each name keeps its own half" {
  expect parse(each("cook, sneeze at Aunt Maud's body", "swap cook with the body of aunt maud"))
    == :order(Draft { action: :sneeze, actor: cook, target: mauds_body })
}

test "a lone name is the actor before the verb, and the target after it" {
  expect parse("ask cook to sneeze") == :order(Draft { action: :sneeze, actor: cook })
  expect parse("sneeze at cook") == :order(Draft { action: :sneeze, target: cook })
  expect parse("give maud the hanky")
    == :order(Draft { action: :give(:handkerchief), target: maud })
  expect parse("take the keys from maud") == :order(Draft { action: :fetch(:keys), target: maud })
  expect parse("send maud to the hall") == :order(Draft { action: :go(:hall), actor: maud })
}

test "questions aren't taken for orders" {
  expect parse(each("ask cook about the cake", "what does cook know?", "does cook know the cake"))
    == :ask(cook)
  expect parse("ask cook what is up the chimney") == :ask(cook)
  expect parse("look at the safe") == :explain(:safe)
  expect parse("who is cook") == :examine(cook)
  expect parse("cook, teach maud to bake") == :bare(:teach)
}

test "answers" {
  expect parse(each("head", "her head, please", "1")) == :half(:head)
  expect parse(each("b", "The body.", "2")) == :half(:body)
  expect parse("Aunt Maud's body") == :name(mauds_body)
}

test "an order with a part left out isn't an order" {
  expect parse("cook, go") == :bare(:go)
  expect parse(each("cook, give the keys", "give the keys, cook")) == :bare(:give)
}

test "a line that isn't wholly understood is refused" {
  expect parse("cook, sneeze at the colnel") fails :unknown_word("colnel")
  expect parse("pip, exit the kitchen") fails :muddled
  expect parse("cook, never sneeze") fails :unknown_word("never")
  expect parse(
    each("cook, bake the parrot", "head body", "cook and pip, bake", "the")
  ) fails :muddled
}

test "an order isn't carried out with its place ignored" {
  expect parse("cook, sneeze in the cellar") == :bare(:sneeze)
  expect parse("cook, take the keys to the hall") == :bare(:fetch)
  expect parse("cook, take the keys to pip") fails :muddled
}

test "the one that something is done to isn't taken for the one who does it" {
  line = each(
    "sneeze at maud, cook",
    "at maud, sneeze",
    "give the keys to maud from cook",
    "give maud cook's keys",
    "cook, give the keys from maud",
    "take the keys from maud, cook",
    "take the keys to maud",
    "take the cake to maud",
  )
  expect parse(line) fails :muddled
}

test "a name or a room isn't given a part that the line didn't give it" {
  line = each(
    "cook, tell maud to sneeze",
    "cook, ask maud to give the keys",
    "cook's head with maud's body, sneeze",
    "give maud the tea",
    "hush cook",
    "cook, run from the cellar",
  )
  expect parse(line) fails :muddled
}

test "the one who is to act can be named after the verb, or along with the other" {
  expect parse(each("bake the cake, cook", "get cook to bake", "send cook to bake the cake"))
    == :order(Draft { action: :perform(:cake), actor: cook })
  expect parse("send maud up the chimney")
    == :order(Draft { action: :perform(:chimney), actor: maud })
  expect parse("sneeze, cook") == :order(Draft { action: :sneeze, actor: cook })
  expect parse(each("cook and maud, swap heads", "swap cook and maud", "cook, sneeze, maud"))
    == :order(Draft { action: :sneeze, actor: cook, target: maud })
}

test "a giver can be named by the thing, and a fetch can say whom it's from" {
  expect parse("give cook's keys to maud")
    == :order(Draft { action: :give(:keys), actor: cook, target: maud })
  expect parse("cook, take the keys from maud")
    == :order(Draft { action: :fetch(:keys), actor: cook, target: maud })
}

test "a name of several words is one name" {
  expect parse("Auntie Maud") == :name(maud)
  expect parse(each("Grimble the butler", "Grimble, the butler"))
    == :name(Name { person: :member(:grimble) })
  expect parse("the head on Aunt Maud") == :name(Name { ..mauds_body, means_wearer: true })
  expect parse("Cook's head on the Colonel's body") == :name(Name { ..cooks_head, on: :colonel })
  expect parse("Cook's head, on Pip's body") == :name(Name { ..cooks_head, on: :pip })
  expect parse("fetch the tea pot") == :order(Draft { action: :fetch(:teapot) })
}

test "an order isn't carried out with a thing, a place or a person ignored" {
  expect parse("cook, move the keys to the hall") == :bare(:go)
  expect parse("cook, swap the keys with maud") == :bare(:sneeze)
  expect parse("cook, take the keys to the safe") == :bare(:fetch)
  expect parse(
    each("cook, bake the cake in the cellar", "cook, wait", "wait in the hall")
  ) fails :muddled
}

test "a task can be ordered with its own room, tool or prize" {
  expect parse("light the kitchen range with the matches")
    == :order(Draft { action: :perform(:range) })
  expect parse("get the teapot from the safe") == :order(Draft { action: :perform(:safe) })
}

test "a question that has the words of an order isn't one" {
  line = each(
    "is cook in the hall?",
    "what does cook bake?",
    "does cook sneeze?",
    "tell cook about the cake",
    "ask cook about the sneeze",
    "ask about ready",
    "what is quit?",
  )
  expect parse(line) fails :muddled
}

test "everyone answers to their other names" {
  (word, member) =
    each(("aunt", Head.maud), ("col", Head.colonel), ("butler", Head.grimble), ("boy", Head.pip))
  expect parse(word) == :name(Name { person: :member(member) })
}

fn is_order(line: Str) -> Bool {
  (parse(line) catch _ { return false }) is :order(_)
}

test "a line isn't an order if there's no order that does what it says" (
  one: Mention,
  another: Mention,
  task: Task,
  room: Room,
  item: Item,
) {
  (someone, other) = (one.words(Household()), another.words(Household()))
  for line in [
    "give {someone} the {task.name}",
    "{scenes.errand(task)} with {someone}",
    "{someone}, go from the {room.name}",
    "{someone}, sneeze from {other}",
    "give the {item.name}, {someone}",
    "{someone}, ask {other} to give the {item.name}",
    "{someone} and {other}, give the {item.name}",
  ] {
    expect not is_order(line)
  }
}

test "a line isn't an order if HER, HIS or nothing stands where the other person should" (
  one: Mention,
  task: Task,
  room: Room,
  item: Item,
) {
  (someone, thing) = (one.words(Household()), "the {item.name}")
  var deeds = List<Text>()
  for nobody in ["her", "HIS", ""] {
    for link in ["at", "to", "on", "with", "from"] {
      for deed in ["sneeze", "swap heads", "give {thing}", "take {thing}"] {
        deeds.push("{deed} {link} {nobody}")
      }

      for verb in ["give", "take"] { deeds.push("{verb} {link} {nobody} {thing}") }
    }
  }

  for nobody in ["her", "HIS"] {
    deeds.extend(["sneeze {nobody}", "give {nobody} {thing}"])
    for line in [
      "{someone} and {nobody}, swap",
      "{nobody} and {someone}, swap",
      "give {nobody} {thing} {someone}",
      "give {thing} to {nobody} {one.body.name} b",  // "Her Aunt Maud" would be a name.
      "{someone}, at {nobody}, sneeze",
      "{someone}, tell {nobody} to sneeze",
      "{someone}, send {nobody} to the {room.name}",
      "{someone}, have {nobody} {scenes.errand(task)}",
    ] {
      expect not is_order(line)
    }
  }

  for deed in deeds {
    for line in ["{deed}", "{someone}, {deed}", "tell {someone} to {deed}.", "{deed}, {someone}"] {
      expect not is_order(line)
    }
  }
}

test "a name isn't missing just because it comes a little late" {
  line = each(
    "cook, pass on the keys to maud",
    "cook, hand on her keys to maud",
    "cook, give the keys to... maud",
  )
  expect parse(line) == :order(Draft { action: :give(:keys), actor: cook, target: maud })
}

test "an order keeps everyone that its line names" (one: Mention, another: Mention, item: Item) {
  (someone, other) = (one.words(Household()), another.words(Household()))
  for verb in Verb.all {
    deed = verb.name
    for link in ["", "at", "to", "from", "with"] {
      for (line, named) in [
        ("{deed} {link} {other}", 1),
        ("{deed} the {item.name} {link} {other}", 1),
        ("{someone}, {deed} {link} {other}", 2),
        ("{someone}, {deed} the {item.name} {link} {other}", 2),
      ] {
        :order(draft) = (parse(line) catch _ { continue }) else continue
        expect [draft.actor, draft.target].count(name => name is not none) == named
      }
    }
  }
}

test "a name has a half only if the line says that half of it" (
  member: Head,
  other: Mention,
  half: Half,
  room: Room,
) {
  someone = other.words(Household())
  for way in ["to", "into", "up to", "down to", "on to"] {
    for pause in [",", ":", "!"] {
      expect parse("{member.name}{pause} head {way} the {room.name}")
        == :order(Draft { action: :go(room), actor: Name { person: :member(member) } })
    }
  }

  for line in [
    "{someone}, {half.name} to {member.name} and sneeze",
    "{someone}, swap {half.name} with {member.name}",
    "{someone}'s {half.name}, sneeze on {member.name}",
    "{someone}'s {half.name}, give {member.name} the keys",
    "{someone}'s {half.name}, take the keys from {member.name}",
  ] {
    :order(draft) = (parse(line) catch _ { continue }) else continue
    expect draft.target == Name { person: :member(member) }
  }
}

type Way = on | to | into | in_ | up | down

test "to HEAD somewhere is to GO there, by any run of small words" (
  member: Head,
  first: Way,
  rest: List<Way>,
  room: Room,
) {
  way = ([first] + rest).map(word => word.name.trim_suffix("_")).join(" ")
  for someone in ["{member.name},", "{member.title}:", "they", "they,", "have them"] {
    for (before, after) in [
      ("", "the {room.name}"),
      ("", "the chimney"),
      ("", "and go to the {room.name}"),
      ("to the {room.name},", ""),
    ] {
      expect understood("{before} {someone} head {way} {after}")
        == understood("{before} {someone} go {way} {after}")
    }
  }
}

test "a thing's owner is never the one who is to get it" (
  one: Mention,
  another: Mention,
  item: Item,
) {
  (owner, other) = (one.words(Household()), another.words(Household()))
  for whose in ["{owner}'s", "{owner}’S", "{one.body.name}s"] {
    for thing in [item.name, "silver teapot", "tea pot"] {
      for line in [
        "give {whose} {thing}",
        "hand to {whose} {thing}",
        "{other}, give {whose} {thing}",
        "give {other} {whose} {thing}",
        "fetch {whose} {thing}",
        "fetch: {whose} {thing}",
        "{whose} {thing}, fetch",
      ] {
        expect not is_order(line)
      }

      for receiver in [owner, other] {
        expect parse("give {owner}'s {thing} to {receiver}")
          == parse("{owner}, give {receiver} the {thing}")
      }
    }
  }
}

fn understood(line: Str) -> Command? {
  parse(line) catch _ { return none }
}

test "PLEASE at either end of a line changes nothing" (sentence: Sentence, task: Task, verb: Verb) {
  someone = sentence.actor.words(Household())
  lines: List<Text> = [
    sentence.line(Household()),
    "ask {someone} to {scenes.errand(task)}",
    "ask {someone} about the {task.name}",
    "{verb.name} {someone}",
    verb.name,
    someone,
    "head",
    "head to the {task.room.name}",
    "{someone}, head down",
  ]
  for line in lines + sentence.roundabout_lines(Household(), sentence.actor) {
    for before in ["", "please ", "Please, "] {
      for after in ["", " please", ", PLEASE"] {
        for stop in ["", ".", "?"] {
          expect understood("{before}{line}{after}{stop}") == understood("{line}{stop}")
        }
      }
    }
  }
}

test "a name with three people in it is refused, wherever it stands" (
  people: [Mention; 3],
  other: Mention,
) {
  someone = other.words(Household())
  for link in [" on ", "-on-", ", on ", "... on "] {
    name = people.map(each => each.words(Household())).join(link)
    for line in [
      name,
      "{name}, sneeze",
      "swap {name}",
      "{someone}, sneeze at {name}",
      "give {name} the keys",
      "{someone}, take the keys from {name}",
      "ask {name}",
      "look at {name}",
    ] {
      expect parse(line) fails :muddled
    }
  }
}

test "the head on a pair is refused, wherever it stands" (head: Head, owner: Head, other: Mention) {
  someone = other.words(Household())
  for name in [
    "the head on {head.name}-on-{owner.name}",
    "the head, on {head.title}, on {owner.title}",
    "the head on {head.title}'s head on {owner.title}'s body",
  ] {
    for line in [
      "ask {name}",
      "look at {name}",
      "what does {name} know?",
      name,
      "{name}, sneeze",
      "{someone}, sneeze at {name}",
      "give the keys to {name}",
    ] {
      expect parse(line) fails :muddled
    }
  }
}

test "a line with an escape character anywhere in it is refused" (
  sentence: Sentence,
  verb: Verb,
  half: Half,
  noise: Text,
) {
  lines: List<Text> = [sentence.line(Household()), verb.name, half.name, noise, ""]
  for line in lines {
    for at in 0..=line.size {
      before = line.first_bytes(at)
      for rest in ["", "[B", "OH", "[1;2H", noise] {
        expect parse("{before}\u{1b}{rest}{line[before.size..]}") fails :muddled
      }
    }
  }
}

const joints: List<Text> = [". ", "; ", ", ", "! ", " and ", ", and ", " then ", " & ", " / ", " "]

// With so few of each, two drawn orders often have a verb, a task, a room or a thing in common.
fn few_deeds(task: Task, other: Mention) -> List<Deed> {
  item = task.tool else :teapot
  [
    :perform(task),
    :go(task.room),
    :go(:hall),
    :sneeze,
    :sneeze_at(other),
    :give(item, other),
    :fetch(item),
    :fetch_from(item, other),
  ]
}

test "two orders on a line are refused, unless one is to go to the task that follows" (
  actors: [Mention; 2],
  manners: [Manner; 2],
  task: Task,
  other: Mention,
) {
  for first in few_deeds(task, other) {
    for second in few_deeds(task, other) {
      if first == :go(task.room) and second == :perform(task) { continue }
      one = Sentence { actor: actors[0], deed: first, manner: manners[0] }
      another = Sentence { actor: actors[1], deed: second, manner: manners[1] }
      for joint in joints {
        line = one.line(Household()) + joint + another.line(Household())
        if line.lower_ascii().words().list().join(" ").contains("pepper and sneeze") {
          continue  // That's one sneeze.
        }

        // With no pause and no verb, nothing shows where the second order begins.
        if joint is " then " | " & " | " / " | " "
            and another.manner is :terse
            and second is :perform(_) | :go(_) {
          expect not is_order(line)
        } else {
          expect parse(line) fails :muddled
        }
      }
    }
  }
}

test "WAIT, READY, GOODBYE and ASK can't be added to an order" (sentence: Sentence) {
  firsts: List<Text> = [sentence.line(Household()), "wait", "ready", "goodbye"]
  for first in firsts {
    for second in ["wait", "ready", "goodbye", "ask", "ask cook"] {
      for joint in joints { expect parse(first + joint + second) fails :muddled }
    }
  }
}

test "going to a task's room to do it is one order, for one person" (one: Mention, other: Mention) {
  task = each(Task.all)
  (someone, errand) = (one.words(Household()), scenes.errand(task))
  for place in [task.room.name, task.name] {
    for joint in [" and ", " to ", ", ", ". "] {
      going = "{someone}, go to the {place}{joint}"
      expect parse(going + errand) == parse("{someone}, {errand}")
      expect parse("{going}{other.words(Household())}, {errand}") fails :muddled
    }
  }
}

test "one order can have more than one verb" {
  (line, plain) = each(
    ("get pip to fetch the keys", "pip, fetch the keys"),
    ("send pip to walk to the hall", "pip, go to the hall"),
    ("pip, go to the hall, go!", "pip, go to the hall"),
    ("pip, sniff the pepper and sneeze", "pip, sneeze"),
    ("pip, sniff and sneeze at cook", "pip, sneeze at cook"),
    ("pip, sneeze and swap heads with cook", "pip, sneeze at cook"),
    ("pip, sneeze to swap heads with cook", "pip, sneeze at cook"),
    ("pip, go to the kitchen and go up the chimney", "pip, chimney"),
    ("pip, go to the kitchen, climb up and unblock the kitchen chimney", "pip, chimney"),
    ("pip, unblock the chimney, in the kitchen", "pip, chimney"),
    ("pip, give the chimney a sweep", "pip, chimney"),
    ("cook, take the matches to the kitchen and light the range", "cook, range"),
    ("grimble, give the toffee to the parrot", "grimble, parrot"),
  )
  expect parse(line) == parse(plain)
}

test "each task can be ordered in the words of the list" {
  task = each(Task.all)
  expect parse(scenes.errand(task)) == :order(Draft { action: :perform(task) })
}

test "a gift's owner can come before or after its receiver, but there's only one" {
  gift = Draft { action: :give(:keys), actor: cook, target: maud, owner: cooks_head }
  expect parse("cook, give cook's head's keys to maud") == :order(gift)
  expect parse("cook, give maud cook's head's keys") == :order(gift)
  expect parse("cook, give cook's silver's teapot to maud") == :bare(:give)
}

test "a line is refused for the first thing that's wrong with its words" {
  expect parse("xyzzy head body") fails :unknown_word("xyzzy")
  expect parse("head body xyzzy") fails :muddled
}
