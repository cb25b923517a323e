// What has to be done: six chores before the Inspector comes, and five requests at tea.
import ./cast { Ability, Fact, Item, Room }

pub type Kind = chore | request

pub table Task | kind: Kind | room: Room | fact: Fact   | ability: Ability | tool: Item? = none {
  chimney      | :chore     | :kitchen   | :letters     | :small
  range        | :chore     | :kitchen   | :campfire    | :heatproof       | :matches
  cake         | :chore     | :kitchen   | :seed_cake   | :strong
  parrot       | :chore     | :hall      | :rude_word   | :tall            | :toffee
  safe         | :chore     | :study     | :combination | :nimble
  still        | :chore     | :cellar    | :false_wall  | :strong          | :keys
  tea          | :request   | :parlour   | :etiquette   | :nimble          | :teapot
  armchair     | :request   | :parlour   | :gun_drill   | :strong
  deeds        | :request   | :parlour   | :filing      | :tall            | :keys
  crumpets     | :request   | :parlour   | :crumpets    | :heatproof
  spectacles   | :request   | :parlour   | :ferret_den  | :small
}

pub table prerequisite(task: Task) -> Task? {
  :range => :chimney
  :cake  => :range
  else   => none
}
