test "two in a room swap heads, and keep their pockets" {
  var house = Household()
  house.walk(:colonel, :kitchen)
  house.sneeze(:cook)
  expect house.heads == [:maud, :cook, :grimble, :colonel, :pip]
  expect house.pockets(:colonel) == [:matches]
  expect house.knows(house.head_on(:colonel), :seed_cake)
  expect not house.knows(house.head_on(:cook), :seed_cake)
}

test "in a crowd, heads go round in order of precedence, whoever sneezes" {
  var house = Household()
  house.walk(:maud, :hall)
  house.walk(:pip, :hall)
  house.sneeze(each(Body.maud, Body.grimble, Body.pip))
  expect house.heads == [:pip, :colonel, :maud, :cook, :grimble]
}

test "someone who sneezes alone swaps with the next in precedence" {
  var house = Household()
  house.sneeze(:pip)
  expect house.heads == [:pip, :colonel, :grimble, :cook, :maud]
  house.sneeze(:colonel)
  expect house.heads == [:pip, :grimble, :colonel, :cook, :maud]
}

test "a sneeze agrees with passing the heads along a list" (
  rooms: [Room; 5],
  sneezers: List<Body>,
) {
  var house = Household(), model = Head.all
  for body in Body.all { house.walk(body, rooms[Int(body)]) }
  for sneezer in sneezers {
    var ring = [0, 1, 2, 3, 4].filter(at => rooms[at] == rooms[Int(sneezer)])
    if ring.size == 1 { ring.push((ring[0] + 1) % 5) }
    before = model
    for at, from in ring { model[ring[(at + 1) % ring.size]] = before[from] }

    house.sneeze(sneezer)
    expect house.heads == model
  }
}
