// Who and what is in the house. Heads and bodies are separate types, so that the code can't mix
// them up as the pepper does.

pub type Room = parlour | study | hall | kitchen | cellar

pub table Ability | need: Str {
  nimble          | "nimble fingers"
  strong          | "a strong back"
  tall            | "a long reach"
  heatproof       | "heatproof hands"
  small           | "a very small frame"
}

// The rows are in order of precedence, which is the order in which heads go round.
pub table Body | owner: Head | ability: Ability | haunt: Room {
  maud         | :maud       | :nimble          | :parlour
  colonel      | :colonel    | :strong          | :study
  grimble      | :grimble    | :tall            | :hall
  cook         | :cook       | :heatproof       | :kitchen
  pip          | :pip        | :small           | :cellar
}

pub fn Body.next(self) -> Body { Body.all[(Int(self) + 1) % Body.all.size] }

pub table Head | title: Str    | own_body: Body {
  maud         | "Aunt Maud"   | :maud
  colonel      | "the Colonel" | :colonel
  grimble      | "Grimble"     | :grimble
  cook         | "Cook"        | :cook
  pip          | "Pip"         | :pip
}

claim every head: Head { head.own_body.owner == head }

// A head and the body that it's on just now.
pub data Pair { head: Head, body: Body }

pub fn Pair.is_matched(self) -> Bool { @head.own_body == @body }

// Recipes and secrets. A topic follows the word "knows".
pub table Fact | topic: Str                            | first_known_by: List<Head> {
  letters      | "what is stuffed up the chimney"      | [:maud]
  etiquette    | "how to pour for a Government man"    | [:maud]
  campfire     | "how to light a fire in a monsoon"    | [:colonel]
  gun_drill    | "how to get a field gun out of a bog" | [:colonel]
  false_wall   | "which cellar wall is false"          | [:grimble]
  filing       | "where the deeds are filed"           | [:grimble]
  seed_cake    | "the recipe for seed cake"            | [:cook]
  crumpets     | "the recipe for crumpets"             | [:cook]
  rude_word    | "the one word that shocks the parrot" | [:cook, :pip]
  ferret_den   | "where the ferret takes things"       | [:pip]
  cuckoo       | "what became of the cuckoo"           | [:pip]
  ancestor     | "which way up Sir Hector goes"        | [:maud]
  leftovers    | "where the rice pudding went"         | [:pip]
  fuse         | "which end of a shell goes off"       | [:colonel]
  dumpling     | "what went down the sink at Easter"   | [:cook]
  valves       | "which valve is the polite one"       | [:grimble]
  combination  | "the combination of the safe"         | []
}

// `keeper` is the body in whose pockets a thing properly belongs.
pub table Item | keeper: Body | is_kept_in_safe: Bool = false {
  handkerchief | :maud
  matches      | :colonel
  keys         | :grimble
  toffee       | :pip
  teapot       | :cook        | true
}
