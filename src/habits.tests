test "Aunt Maud's fingers pick only the pockets in the same room" {
  var house = Household()
  expect urge(house, :maud, none) == :fidget
  house.walk(:maud, :hall)
  expect urge(house, :maud, none) == :pilfer(:keys, :grimble)
}

test "the Colonel's legs patrol every room in turn" {
  var house = Household()
  for room in [Room.hall, :kitchen, :cellar, :parlour, :study] {
    expect urge(house, :colonel, none) == :stray(room)
    house.walk(:colonel, room)
  }
}

test "Grimble's hands return what has been borrowed" {
  var house = Household()
  expect urge(house, :grimble, none) == :fidget
  house.hand_over(:matches, :cook)
  expect urge(house, :grimble, none) == :restore(:matches)
}

test "Cook's feet go back to the kitchen, under any head" {
  var house = Household()
  expect urge(house, :cook, none) == :fidget
  house.walk(:cook, :study)
  house.sneeze(:cook)
  expect urge(house, :cook, none) == :stray(:kitchen)
}

test "Pip's legs run to whoever was given the order" {
  expect urge(Household(), :pip, :colonel) == :stray(:study)
  expect urge(Household(), :pip, none) == :fidget
}
