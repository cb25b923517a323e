// How the Inspector marks a household.
import ./agenda { Task }
import ./cast { Body }
import ./game { Game }

pub const per_chore = 10
pub const per_late_chore = 5
pub const per_request = 5
pub const per_head = 3
pub const per_sneeze_seen = 5
pub const to_pass = 60

pub type Verdict = condemned | failed | passed | commended | perfect

pub fn for_task(game: Game, task: Task) -> Int {
  if not game.house.done.has(task) { return 0 }
  match task.kind {
    :chore => if game.done_in_time.has(task) { per_chore } else { per_late_chore }
    :request => per_request
  }
}

// This can be less than nothing. The Ministry has a form for it.
pub fn total(game: Game) -> Int {
  claim result <= 100
  claim if result == 100 {
    (every task: Task { game.house.done.has(task) })
      and every body: Body { game.house.head_on(body) == body.owner }
  }

  Task.all.sum(task => for_task(game, task))
    + per_head * game.house.matched_count()
    - per_sneeze_seen * game.sneezes_seen
}

pub fn verdict(marks: Int) -> Verdict {
  if marks < to_pass {
    return if marks < 30 { :condemned } else { :failed }
  }

  if marks < 90 { :passed } else if marks < 100 { :commended } else { :perfect }
}

expect [-5, 29, 30, 59, 60, 89, 90, 99, 100].map(verdict)
  == [:condemned, :condemned, :failed, :failed, :passed, :passed, :commended, :commended, :perfect]
