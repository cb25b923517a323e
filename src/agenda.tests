// Each list that some seed draws.
pub fn every_list() -> List<Agenda> {
  var lists = Map<List<Task>, Agenda>()
  for seed in 0..6000 {
    agenda = Agenda.drawn(seed)
    lists[agenda.tasks()] = agenda
  }

  expect lists.size == 420
  lists.values()
}

// This spells out what a fair list is, and doesn't use `is_fair`, which it checks.
test "any of the 420 lists can be drawn, and no other" {
  for agenda in every_list() {
    tasks = agenda.tasks()
    expect tasks.count(task => task.kind is :chore) == 6 and tasks.size == 11
    expect tasks.has(:parrot) == tasks.has(:safe)
  }
}
