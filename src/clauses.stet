// Tells a line with one order from a line with two. Nothing need stand between them, so a clause
// begins at each verb, as well as at each pause or AND.
import ./agenda { Task }
import ./cast { Room }
import ./vocabulary { Verb, Word }

type Clause {
  verb: Verb? = none,
  task: Task? = none,
  room: Room? = none,
  has_task_noun: Bool = false,
  has_item: Bool = false,
  says_where: Bool = false,  // IN the kitchen, or FROM it
  ends_in_to: Bool = false,
}

// What a clause says to do.
type Deed =
  | walk(Room)      // go to the kitchen
  | approach(Task)  // go up the chimney
  | work_at(Task)   // climb up
  | perform(Task)   // unblock the chimney
  | other           // sneeze, or fetch the matches

pub fn has_two_orders(words: [Word]) -> Bool {
  var deeds = List<Deed>()
  for clause in split(words) {
    if clause.verb is some(:teach | :look | :list | :hint | :help | :bless | :quit) { return false }

    // ASK may lead up to an order, but can't follow one.
    if clause.verb == :ask and not deeds.is_empty() { return true }
    if clause.deed() is some(deed) { deeds.push(deed) }
  }

  for at in 1..deeds.size {
    if not is_one_order(deeds[at - 1], deeds[at]) { return true }
  }

  false
}

fn is_one_order(first: Deed, second: Deed) -> Bool {
  match (first, second) {
    (:walk(room), :approach(task) | :work_at(task) | :perform(task)) => room == task.room
    (:approach(task) | :perform(task), :work_at(next)) => task == next
    (:approach(task) | :work_at(task), :perform(next)) => task == next
    else => false
  }
}

// An unknown word, such as THEN, is passed over.
fn split(words: [Word]) -> List<Clause> {
  var clauses = List<Clause>(), clause = Clause {}
  for word in words {
    if word is :unknown(_) { continue }
    begins_clause = match word {
      :verb(_) | :task_verb(_) | :small(:pause | :and_ | :weak_verb) => true
      :room(_) => clause.room is not none
      else => false
    }

    if begins_clause { clauses.push(replace(edit clause, Clause {})) }
    match word {
      :verb(verb) => clause.verb = verb
      :task_noun(task) => (clause.task, clause.has_task_noun) = (task, true)
      :task_verb(task) => clause.task = task
      :room(room) => clause.room = room
      :item(_) => clause.has_item = true
      :small(:in_ | :from) => clause.says_where = true
      else => {}
    }

    clause.ends_in_to = word is :small(:to)
  }

  clauses + [clause]
}

fn Clause.deed(self) -> Deed? {
  if @task is some(task) {
    if @verb == :go { return :approach(task) }
    return if @has_task_noun { :perform(task) } else { :work_at(task) }
  }

  if @room is some(room) and (@verb == :go or not @says_where) { return :walk(room) }

  // "Get Cook to" only leads up to a deed.
  if @verb == :fetch and @ends_in_to and not @has_item { return none }
  if @verb is none | some(:go | :ask) { none } else { :other }
}
