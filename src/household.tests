test "two in a room swap heads, and keep their pockets" {
  var house = Household()
  house.walk(:colonel, :kitchen)
  house.sneeze(:cook)
  expect house.heads == [:maud, :cook, :grimble, :colonel, :pip]
  expect house.pockets(:colonel) == [:matches]
  expect house.knows(house.head_on(:colonel), :seed_cake)
  expect not house.knows(house.head_on(:cook), :seed_cake)
}

test "in a crowd, heads go round in order of precedence, whoever sneezes" {
  var house = Household()
  house.walk(:maud, :hall)
  house.walk(:pip, :hall)
  house.sneeze(each(Body.maud, Body.grimble, Body.pip))
  expect house.heads == [:pip, :colonel, :maud, :cook, :grimble]
}

test "someone who sneezes alone swaps with the next in precedence" {
  var house = Household()
  house.sneeze(:pip)
  expect house.heads == [:pip, :colonel, :grimble, :cook, :maud]
  house.sneeze(:colonel)
  expect house.heads == [:pip, :grimble, :colonel, :cook, :maud]
}

test "a sneeze agrees with passing the heads along a list" (
  rooms: [Room; 5],
  sneezers: List<Body>,
) {
  var house = Household(), model = Head.all
  for body in Body.all { house.walk(body, rooms[Int(body)]) }
  for sneezer in sneezers {
    var ring = [0, 1, 2, 3, 4].filter(at => rooms[at] == rooms[Int(sneezer)])
    if ring.size == 1 { ring.push((ring[0] + 1) % 5) }
    before = model
    for at, from in ring { model[ring[(at + 1) % ring.size]] = before[from] }

    house.sneeze(sneezer)
    expect house.heads == model
  }
}

// Brings a head and a body together, with everyone else out of the way.
fn Household.fit(edit self, head: Head, body: Body) {
  from = @body_under(head)
  if from == body { return }
  for each in Body.all {
    @walk(each, if each == from or each == body { :cellar } else { :hall })
  }

  @sneeze(body)
}

test "a refusal says whether the knowledge or the ability is missing" {
  var house = Household()
  expect house.attempt(:pip, :chimney) == Missing { knowledge: true, ability: false }
  expect house.attempt(:maud, :chimney) == Missing { knowledge: false, ability: true }
  expect house.attempt(:pip, :range)
    == Missing { knowledge: true, ability: true, tool: :matches, first: :chimney }
  expect house == Household()

  house.fit(:maud, :pip)
  expect house.attempt(:pip, :chimney) is none
  expect house.done == [:chimney] and house.room_of(:pip) == :kitchen
}

test "in one piece, nobody is up to a chore, and somebody is up to each request" {
  task = each(Task.all)
  house = Household()
  is_possible =
    Body.all.any(body => house.knows(body.owner, task.fact) and body.ability == task.ability)
  expect is_possible == (task.kind is :request)
}

test "a secret leaves with the head that heard it, and the teapot stays with the body" {
  var house = Household()
  listener = each(Head.cook, Head.pip)
  house.fit(listener, :grimble)
  expect house.attempt(:grimble, :parrot)
    == Missing { knowledge: false, ability: false, tool: :toffee }
  house.hand_over(:toffee, :grimble)
  expect house.attempt(:grimble, :parrot) is none

  house.fit(listener, :maud)
  expect Head.all.filter(head => house.knows(head, :combination)) == [listener]
  expect house.attempt(:maud, :safe) is none

  house.fit(listener, :colonel)
  expect house.holder(:teapot) == :maud
}

test "a task needs the thing that its story mentions" {
  expect Task.all.filter_map(task => task.tool.map(tool => "{task.name}: {tool.name}")) == [
    "range: matches",
    "parrot: toffee",
    "still: keys",
    "piano: keys",
    "shell: handkerchief",
    "drain: matches",
    "tea: teapot",
    "deeds: keys",
  ]
}

test "each of Thursday's extra chores has its room, its one head and its body" {
  (task, room, head, ability) = each(
    (Task.clock, Room.hall, Head.pip, "nimble"),
    (Task.portrait, Room.parlour, Head.maud, "tall"),
    (Task.piano, Room.parlour, Head.pip, "strong"),
    (Task.shell, Room.study, Head.colonel, "nimble"),
    (Task.drain, Room.cellar, Head.cook, "small"),
    (Task.boiler, Room.cellar, Head.grimble, "heatproof"),
  )
  expect task.room == room and task.ability.name == ability
  expect Head.all.filter(each => Household().knows(each, task.fact)) == [head]
  expect Task.all.count(other => other.fact == task.fact) == 1
}
