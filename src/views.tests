import ./agenda { Day }
import ./afternoons { Stretch }
import ./cast { Item }

test "the board shows the time, and what will happen next" {
  var page = Page(), game = Game(1)
  board(edit page, game)
  expect page.lines[2].ends_with("Colonel (strong)  study    matches")
  expect clock(game) == "3:00, and 20 orders until tea"
  expect forecast(game)
    == ["Aunt Maud's head will sneeze in 2 orders.", "Aunt Maud's body is restless."]

  _ = game.play(:give(:maud, :handkerchief, game.house.body_under(:maud)))
  expect forecast(game) == ["Aunt Maud's head will need its handkerchief after the NEXT order."]

  for _ in 0..28 { _ = game.play(:wait) }
  expect clock(game) == "4:27, and 1 order until he leaves"
  expect forecast(game).is_empty()
}

test "the Inspector's requests aren't listed until he comes" {
  var before = Page(), after = Page(), game = Game(1)
  task_list(edit before, game)
  _ = game.play(:let_in)
  task_list(edit after, game)
  expect before.lines.count(line => line.contains("[ ]")) == 6
  expect after.lines.count(line => line.contains("[ ]")) == 11
}

test "the board and the list show the game as it is" (
  seed: Int,
  day: Day,
  stretches: List<Stretch>,
) {
  game = afternoons.unfinished(seed, day, stretches)
  house = game.house
  var people = Page(), tasks = Page()
  board(edit people, game)
  for at, body in Body.all {
    var cells: List<Text> = [
      house.head_on(body).name,
      body.name,
      "({body.ability.name})",
      house.room_of(body).name,
    ]
    for item in Item.all {
      if house.holder(item) == body { cells.push(item.name) }
    }

    expect people.lines[at + 1].lower_ascii().replace(",", "").words().map(word => copy word)
      == cells
  }

  for body in Body.all {
    said = "{pair_name(house.pair(body))} is in the net."
    expect people.lines.has(said) == (game.netted == body)
  }

  task_list(edit tasks, game)
  for task in Task.all {
    found = tasks.lines.find_where(line => line.contains(scenes.errand(task)))
    expect (found is not none)
      == (house.agenda.has(task) and (task.kind is :chore or game.turn >= 20))
    at = found else continue
    expect tasks.lines[at].contains("[x]") == house.done.has(task)
    expect tasks.lines[at].ends_with(task.fact.topic)
    if not house.done.has(task) {
      expect tasks.lines[at + 1].contains("body: {task.ability.name}")
      expect Item.all.first_where(item => tasks.lines[at + 1].ends_with(item.name)) == task.tool
    }
  }
}

test "what's forecast for the next order is just what happens" (
  seed: Int,
  day: Day,
  stretches: List<Stretch>,
) {
  for game in afternoons.states(seed, day, stretches) {
    if game.is_over() { continue }
    var next = copy game
    happened = next.play(:wait).filter_map(event => match event {
      :sneezed(sneeze) => some("{head_name(sneeze.sneezer.head)} will sneeze after the NEXT order.")
      :stifled(pair) => "{head_name(pair.head)} will need its handkerchief after the NEXT order."
      :strayed(pair, _) | :pilfered(pair, _, _) | :restored(pair, _, _) | :fidgeted(pair) =>
        "{body_name(pair.body)} is restless."
      :searched(room, _) => "The {room.name} will be searched after the NEXT order."
      else => none
    })

    expect forecast(game).filter(warning => not warning.ends_with(" orders.")) == happened
  }
}

test "the forecast counts down to each tickle" {
  var game = Game(1)
  for ending in ["2 orders.", "NEXT order.", "4 orders.", "3 orders.", "2 orders.", "NEXT order."] {
    expect forecast(game)[0].ends_with(ending)
    _ = game.play(:wait)
  }
}

test "what a task's story says about who knows what is true" (
  seed: Int,
  day: Day,
  stretches: List<Stretch>,
) {
  for game in afternoons.states(seed, day, stretches) {
    house = game.house
    for task in Task.all {
      var page = Page()
      explain(edit page, game, task)
      text = page.lines.join(" ").lower_ascii()
      is_listed = house.agenda.has(task)
      expect text.contains("forgotten")
        == (is_listed and not Head.all.any(head => house.knows(head, task.fact)))
      for head in Head.all {
        expect text.contains("{head.name}'s head knows")
          == (task is :safe and not house.done.has(task) and house.knows(head, task.fact))
      }
    }
  }
}

test "the forecast counts down to each search" {
  var game = Game(1, :thursday)
  for room in ["study", "hall", "kitchen", "cellar"] {
    for when in ["in 4 orders", "in 3 orders", "in 2 orders", "after the NEXT order"] {
      expect forecast(game).has("The {room} will be searched {when}.")
      _ = game.play(:wait)
    }
  }

  expect not forecast(game).any(warning => warning.contains("search"))
}
