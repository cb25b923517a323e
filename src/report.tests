import ./agenda { Day }
import ./afternoons { Stretch }
import ./game { Order }

test "the report notes every task left undone, and every head astray" {
  var game = Game(1), page = Page()
  _ = game.play(:let_in)
  _ = game.play(:show_out)
  write(edit page, game)
  expect page.lines.count(line => line.starts_with("    ITEM: ")) == 11 + 5
  expect page.lines.has("  TOTAL, out of 100...........   0")
  expect page.lines[page.lines.size - 1].starts_with("CONDEMNED.")
}

fn written(game: Game) -> Page {
  var page = Page()
  write(edit page, game)
  page
}

// The rows of marks, read back from the page.
fn figures(page: Page) -> List<(Text, Int)> {
  page.lines.filter_map(line => {
    (label, rest) = line.cut_text("...")
    (copy label.trim(), try (try rest).replace(".", "").trim().to_int())
  })
}

test "the printed marks are those that HELP promises, and add up" (
  seed: Int,
  day: Day,
  stretches: List<Stretch>,
) {
  game = afternoons.finished(seed, day, stretches)
  done = game.house.done
  chores = 5 * done.count(task => task.kind is :chore) + 5 * game.done_in_time.size
  hospitality = 5 * done.count(task => task.kind is :request)
  heads = 3 * Body.all.count(body => game.house.head_on(body).name == body.name)
  sneezes = -5 * game.sneezes_seen
  total = chores + hospitality + heads + sneezes - 3 * game.catches

  page = written(game)
  var expected: List<(Text, Int)> = [
    ("Chores", chores),
    ("Hospitality", hospitality),
    ("Heads, correctly worn", heads),
    ("Sneezes, witnessed", sneezes),
    ("TOTAL, out of 100", total),
  ]
  if day is :thursday { expected.insert(4, ("Bodies, netted", -3 * game.catches)) }
  expect figures(page) == expected
  expect page.lines.any(line => line.starts_with(heading(total)))
}

table heading(total: Int) -> Str {
  100     => "A MODEL HOUSEHOLD."
  90..=99 => "COMMENDED."
  60..=89 => "PASSED."
  30..=59 => "FAILED."
  else    => "CONDEMNED."
}

test "a sneeze in the parlour takes off five marks, even below zero" {
  var game = Game(1)
  for order in [Order.let_in, :sneeze(:maud), :show_out] { _ = game.play(order) }
  expect figures(written(game)).map(row => row.1) == [0, 0, 3, -5, -2]
}

test "the complaints are of just what's wrong" (seed: Int, day: Day, stretches: List<Stretch>) {
  game = afternoons.finished(seed, day, stretches)
  text = written(game).lines.map(line => line.trim()).join(" ")
  for task in Task.all {
    expect text.contains(complaint(task))
      == (game.house.agenda.has(task) and not game.house.done.has(task))
  }

  for body in Body.all {
    head = game.house.head_on(body)
    expect text.contains("Met {head.title}, who {oddity(body)}.") == (head != body.owner)
  }
}

test "Thursday has its own ending for each verdict" {
  total = each(0, 30, 60, 90, 100)
  text = thursday_ending(marks.verdict(total))
  expect text.starts_with(heading(total)) and text != ending(marks.verdict(total))
}
