// What has to be done: six chores before the Inspector comes, and five requests at tea.
import random
import ./cast { Ability, Fact, Item, Room }

pub type Day = ordinary | thursday
pub type Kind = chore | request

pub table Task | kind: Kind | room: Room | fact: Fact   | ability: Ability | tool: Item? = none {
  chimney      | :chore     | :kitchen   | :letters     | :small
  range        | :chore     | :kitchen   | :campfire    | :heatproof       | :matches
  cake         | :chore     | :kitchen   | :seed_cake   | :strong
  parrot       | :chore     | :hall      | :rude_word   | :tall            | :toffee
  safe         | :chore     | :study     | :combination | :nimble
  still        | :chore     | :cellar    | :false_wall  | :strong          | :keys
  clock        | :chore     | :hall      | :cuckoo      | :nimble
  portrait     | :chore     | :parlour   | :ancestor    | :tall
  piano        | :chore     | :parlour   | :leftovers   | :strong          | :keys
  shell        | :chore     | :study     | :fuse        | :nimble          | :handkerchief
  drain        | :chore     | :cellar    | :dumpling    | :small           | :matches
  boiler       | :chore     | :cellar    | :valves      | :heatproof
  tea          | :request   | :parlour   | :etiquette   | :nimble          | :teapot
  armchair     | :request   | :parlour   | :gun_drill   | :strong
  deeds        | :request   | :parlour   | :filing      | :tall            | :keys
  crumpets     | :request   | :parlour   | :crumpets    | :heatproof
  spectacles   | :request   | :parlour   | :ferret_den  | :small
}

pub table prerequisite(task: Task) -> Task? {
  :range  => :chimney
  :cake   => :range
  :boiler => :drain
  else    => none
}

// One day's tasks. A chore that isn't among them has been seen to.
pub type Agenda { chores: List<Task> }
  claim is_fair(@chores)

// Six chores, with the parrot and the safe together or not at all.
fn is_fair(chores: [Task]) -> Bool {
  Task.all.count(task => task.kind is :chore and chores.has(task)) == 6
    and chores.has(:parrot) == chores.has(:safe)
}

pub fn Agenda.ordinary() -> Agenda {
  Agenda { chores: [:chimney, :range, :cake, :parrot, :safe, :still] }
}

// This has a generator of its own, so that a seed's shuffle and tickles are the same on either day.
pub fn Agenda.drawn(seed: Int) -> Agenda {
  var rng = random.stream(seed, 1)
  all_chores = Task.all.filter(task => task.kind is :chore)
  loop {
    chores = rng.sample(all_chores, 6)
    if is_fair(chores) { return Agenda { chores } }
  }
}

pub fn Agenda.has(self, task: Task) -> Bool { task.kind is :request or @chores.has(task) }
pub fn Agenda.tasks(self) -> List<Task> { Task.all.filter(task => @has(task)) }
