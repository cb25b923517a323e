// This spells out the ticket's rule, and doesn't use `is_fair`.
test "any of the 420 lists can be drawn, and no other" {
  var lists = Set<List<Task>>()
  for seed in 0..6000 { lists.add(Agenda.drawn(seed).tasks()) }

  expect lists.size == 420
  for tasks in lists {
    expect tasks.count(task => task.kind is :chore) == 6 and tasks.size == 11
    expect tasks.has(:parrot) == tasks.has(:safe)
  }
}
