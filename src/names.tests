import ./parser

fn drafted(line: Str) -> Draft {
  :order(draft) = parser.parse(line) else panic("that isn't an order")
  draft
}

// Cook and Pip have each other's heads.
fn swapped() -> Household {
  var house = Household()
  house.sneeze(:cook)
  house
}

test "a name is clear when its halves are together, or the half is given" {
  expect resolve(swapped(), none, drafted("maud, go to the hall")) == :go(:maud, :hall)
  expect resolve(swapped(), none, drafted("cook's head, sneeze")) == :sneeze(:pip)
  expect resolve(swapped(), none, drafted("cook's body, sneeze")) == :sneeze(:cook)
}

test "two unclear names are asked about in turn" {
  house = swapped()
  draft = drafted("cook, give the toffee to pip")
  expect resolve(house, none, draft) fails :which_half(Pair { head: :cook, body: :cook })
  clearer = with_answer(house, none, draft, Name { person: :member(:cook), half: :head })
  expect resolve(house, none, clearer) fails :which_half(Pair { head: :pip, body: :pip })
  expect resolve(house, none, with_answer(house, none, clearer, Name {
    person: :member(:pip),
    half: :head,
  })) == :give(:pip, :toffee, :cook)
}

test "an answer about the target leaves the actor alone" {
  answer = Name { person: :member(:cook), half: :head }
  draft = with_answer(swapped(), none, drafted("pip's head, sneeze at cook"), answer)
  expect resolve(swapped(), none, draft) == :sneeze_at(:cook, :pip)
}

test "an order needs an actor, unless only one could give the thing" {
  expect resolve(swapped(), none, drafted("bake the cake")) fails :who
  expect resolve(swapped(), none, drafted("give the keys to maud")) == :give(:grimble, :keys, :maud)
}

test "a pair can be called what the narrator calls it, while it lasts" {
  expect resolve(swapped(), none, drafted("Cook-on-Pip, sneeze on Pip-on-Cook"))
    == :sneeze_at(:pip, :cook)
  expect resolve(swapped(), none, drafted("cook on pip's body, sneeze")) == :sneeze(:pip)
  expect resolve(swapped(), none, drafted("cook on aunt maud, sneeze")) fails NoSuchPair { .. }
}
