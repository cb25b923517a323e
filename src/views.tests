test "the board shows the time, and what will happen next" {
  var page = Page(), game = Game(1)
  board(edit page, game)
  expect page.lines[2].ends_with("Colonel (strong)  study    matches")
  expect clock(game) == "3:00, and 20 orders until tea"
  expect forecast(game)
    == ["Aunt Maud's head will sneeze in 2 orders.", "Aunt Maud's body is restless."]

  _ = game.play(:give(:maud, :handkerchief, game.house.body_under(:maud)))
  expect forecast(game) == ["Aunt Maud's head will need its handkerchief after the NEXT order."]

  for _ in 0..28 { _ = game.play(:wait) }
  expect clock(game) == "4:27, and 1 order until he leaves"
  expect forecast(game).is_empty()
}

test "the Inspector's requests aren't listed until he comes" {
  var before = Page(), after = Page(), game = Game(1)
  task_list(edit before, game)
  _ = game.play(:let_in)
  task_list(edit after, game)
  expect before.lines.count(line => line.contains("[ ]")) == 6
  expect after.lines.count(line => line.contains("[ ]")) == 11
}
