// The Inspector's report, which ends the game.
import ./agenda { Task }
import ./cast { Body }
import ./game { Game }
import ./marks { Verdict }
import ./page { Page }

pub fn write(edit page: Page, game: Game) {
  page.say("The Inspector brushes the pepper from his hat, and reads out his report.")
  page.gap()
  for task in Task.all {
    if game.house.is_to_do(task) { page.quote("Item", complaint(task)) }
  }

  for body in Body.all {
    pair = game.house.pair(body)
    if not pair.is_matched() {
      page.quote("Item", "Met {pair.head.title}, who {oddity(body)}.")
    }
  }

  page.gap()
  sheet = marks.sheet(game)
  total = marks.total(game)
  var rows: List<(Str, Int)> = [
    ("Chores", sheet.chores),
    ("Hospitality", sheet.hospitality),
    ("Heads, correctly worn", sheet.heads),
    ("Sneezes, witnessed", sheet.sneezes),
  ]
  if game.day is :thursday { rows.push(("Bodies, netted", sheet.catches)) }
  rows.push(("TOTAL, out of 100", total))
  for (label, amount) in rows {
    page.row("{label.pad_end(28, '.')}{"{amount}".pad_start(4)}")
  }

  page.gap()
  verdict = marks.verdict(total)
  page.say(if game.day is :thursday { thursday_ending(verdict) } else { ending(verdict) })
}

table complaint(task: Task) -> Str {
  :chimney    => "Chimney blocked. Smelt of lavender and the Church of England."
  :range      => "Range cold. Cat in it."
  :cake       => "No cake. Was shown where it would have been."
  :parrot     => "Was called a jumped-up drain-sniffer, from above."
  :safe       => "Told that there is silver. Have been told that before."
  :still      => "Cellar went \"bloop\". Was assured that it was the damp."
  :clock      => "Hall clock struck nineteen. Something in it said \"ribbit\"."
  :portrait   => "Put my foot through an ancestor. Was told he had had worse."
  :piano      => "Tried middle C. It squelched."
  :shell      => "Study doorstop is ticking. Did not inspect the study."
  :drain      => "Cellar is tidal."
  :boiler     => "Pipes knocked throughout. Said \"Come in\" twice."
  :tea        => "Came to tea. Did not get any."
  :armchair   => "Conducted the inspection from inside a chair."
  :deeds      => "No evidence that any of these people live here."
  :crumpets   => "Mentioned crumpets four times."
  :spectacles => "Ferret has my spectacles. Hope this is my notebook."
}

table oddity(body: Body) -> Str {
  :maud    => "was wearing a bustle and, by the end, my watch"
  :colonel => "has a fifty-inch chest and could not account for the medals"
  :grimble => "is six foot nine and kept taking my coat"
  :cook    => "shook my hand and then kneaded it"
  :pip     => "is four feet high and has a frog in one sock"
}

fn ending(verdict: Verdict) -> Text {
  match verdict {
    :condemned => "CONDEMNED. The house may stand, but the household is to be pulled down."
    :failed => "FAILED. He will be back on Thursday, with a colleague and a net."
    :passed => "PASSED. \"I have seen worse,\" he says, \"though not all in one family.\""
    :commended =>
      "COMMENDED. There will be a small brass plaque. Aunt Maud's body has already stolen it."
    :perfect => "A MODEL HOUSEHOLD. On the doorstep he turns to say so, stoops to pat the ferret, "
      + "and sneezes. The ferret has since done very well at the Ministry."
  }
}

fn thursday_ending(verdict: Verdict) -> Text {
  match verdict {
    :condemned => "CONDEMNED. Two visits are enough. The household is to be collected on Monday, "
      + "sorted by size, and offered to a museum."
    :failed => "FAILED. There will be no third visit. Mr Lunge is to have the spare room."
    :passed =>
      "PASSED. \"It is no better than last time,\" he says, \"but I find I am getting used to it.\""
    :commended => "COMMENDED. He tears up his first report, and Mr Lunge is made to apologise. He "
      + "would do it with more grace if he could find his net. Aunt Maud's body is sitting very still."
    :perfect => "A MODEL HOUSEHOLD. He can't think why he came twice. In the cab he says so to Mr "
      + "Lunge, who is shaking out his net. They both sneeze, and Mr Lunge is promoted from the neck down."
  }
}
