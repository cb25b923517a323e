// How the Inspector marks a household.
import ./agenda { Kind, Task }
import ./cast { Body }
import ./game { Game }

pub const per_chore = 10
pub const per_late_chore = 5
pub const per_request = 5
pub const per_head = 3
pub const per_sneeze_seen = 5
pub const per_catch = 3
pub const to_pass = 60

pub type Verdict = condemned | failed | passed | commended | perfect

pub fn for_task(game: Game, task: Task) -> Int {
  // The claims here write out the figures that HELP promises, so that they check the constants.
  spec earned = if task.kind is :chore and game.done_in_time.has(task) { 10 } else { 5 }
  claim result == if game.house.done.has(task) { earned } else { 0 }

  if not game.house.done.has(task) { return 0 }
  match task.kind {
    :chore => if game.done_in_time.has(task) { per_chore } else { per_late_chore }
    :request => per_request
  }
}

// The lines of the Inspector's report.
pub data Sheet { chores: Int, hospitality: Int, heads: Int, sneezes: Int, catches: Int }

pub fn sheet(game: Game) -> Sheet {
  claim result.chores
    == Task.all.sum(task => if task.kind is :chore { for_task(game, task) } else { 0 })
  claim result.hospitality
    == Task.all.sum(task => if task.kind is :request { for_task(game, task) } else { 0 })
  claim result.heads == 3 * Body.all.count(body => game.house.head_on(body) == body.owner)
  claim result.sneezes == -5 * game.sneezes_seen
  claim result.catches == -3 * game.catches

  Sheet {
    chores: subtotal(game, :chore),
    hospitality: subtotal(game, :request),
    heads: per_head * game.house.matched_count(),
    sneezes: -per_sneeze_seen * game.sneezes_seen,
    catches: -per_catch * game.catches,
  }
}

fn subtotal(game: Game, kind: Kind) -> Int {
  Task.all.filter(task => task.kind == kind).sum(task => for_task(game, task))
}

// This can be less than nothing. The Ministry has a form for it.
pub fn total(game: Game) -> Int {
  spec shown = sheet(game)
  claim result == shown.chores + shown.hospitality + shown.heads + shown.sneezes + shown.catches
  claim result <= 100
  claim if result == 100 {
    (every task: Task {
      if game.house.agenda.has(task) { game.house.done.has(task) }
    }) and every body: Body { game.house.head_on(body) == body.owner }
  }

  // The day has only six chores, so full marks take every one of them.
  spec listed = Task.all.count(task => task.kind is :chore and game.house.agenda.has(task))
  spec done = Task.all.count(task => task.kind is :chore and game.house.done.has(task))
  prove listed == 6
  prove done <= listed
  prove shown.chores <= 10 * done
  prove shown.hospitality <= 25
  prove every task: Task {
    if task.kind is :chore and game.house.is_to_do(task) { done < listed }
  }

  prove every task: Task {
    if task.kind is :request and game.house.is_to_do(task) { shown.hospitality < 25 }
  }

  lines = sheet(game)
  lines.chores + lines.hospitality + lines.heads + lines.sneezes + lines.catches
}

pub fn verdict(marks: Int) -> Verdict {
  claim (result is :passed | :commended | :perfect) == (marks >= 60)

  if marks < to_pass {
    return if marks < 30 { :condemned } else { :failed }
  }

  if marks < 90 { :passed } else if marks < 100 { :commended } else { :perfect }
}

expect [-5, 29, 30, 59, 60, 89, 90, 99, 100].map(verdict)
  == [:condemned, :condemned, :failed, :failed, :passed, :passed, :commended, :commended, :perfect]
