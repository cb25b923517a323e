// The story of each task: what's wrong, and how it's put right.
import ./agenda { Task }

// This is also an order that the parser accepts.
pub table errand(task: Task) -> Str {
  :chimney    => "unblock the chimney"
  :range      => "light the range"
  :cake       => "bake the cake"
  :parrot     => "silence the parrot"
  :safe       => "open the safe"
  :still      => "hide the still"
  :clock      => "mend the clock"
  :portrait   => "hang the portrait"
  :piano      => "empty the piano"
  :shell      => "defuse the shell"
  :drain      => "clear the drain"
  :boiler     => "bleed the boiler"
  :tea        => "pour the tea"
  :armchair   => "open the armchair"
  :deeds      => "produce the deeds"
  :crumpets   => "make the crumpets"
  :spectacles => "rescue the spectacles"
}

pub fn trouble(task: Task) -> Text {
  match task {
    :chimney => "Somebody has hidden something up the kitchen chimney, which is nine inches wide."
    :range => "The range is out. The coal is wet, the door is somehow still red-hot, and it will "
      + "take matches."
    :cake => "There must be seed cake. The batter sets like mortar, and the girl who used to beat "
      + "it has left to join a circus."
    :parrot => "The parrot is on the hall chandelier, repeating what the family says about "
      + "inspectors. It can be lured with toffee, but it can only be shocked into silence."
    :safe => "The silver teapot is in the study safe, which has a dial the size of a shirt button."
    :still => "Behind the locked door of the cellar is a gin still. It weighs as much as a pony, "
      + "and belongs to nobody."
    :clock =>
      "The hall clock has lost its cuckoo, and something damp comes out on the hour instead. "
        + "The springs are as fine as eyelashes, and nobody has been near it, honestly."
    :portrait => "Sir Hector has fallen off the parlour wall. His nail is eleven feet up, and he "
      + "has so much beard, and so much hair, that he has twice been hung as a haystack."
    :piano => "The parlour piano is locked, weighs twice what it did when it was bought, and has "
      + "begun to attract wasps. It will take the keys. Not those keys."
    :shell => "The study doorstop, a souvenir of the Khyber, has started to tick. It is thick with "
      + "pepper, and had better be wiped with a handkerchief by someone who won't fumble."
    :drain =>
      "Something is lodged a long way up the cellar drain, and the coal is afloat. The pipe "
        + "is ten inches wide, and so dark that it will take matches."
    :boiler => "The cellar boiler is glowing, and knocks like a bailiff. It has seven scalding "
      + "valves. Six of them come out in the spare bed."
    :tea => "He would like his tea from the silver pot, in one of the eggshell cups."
    :armchair => "He sits down in the patent armchair, which shuts."
    :deeds => "He asks to see the deeds of the house, which are filed somewhere near the ceiling."
    :crumpets => "He wonders if there might be crumpets. The toasting fork has been pawned."
    :spectacles => "The ferret has gone under the floor with his spectacles."
  }
}

// This follows the name of the pair that did it.
pub fn triumph(task: Task) -> Text {
  match task {
    :chimney => "goes up the kitchen chimney like a duchess entering the opera, turns left, and "
      + "comes down with forty years of letters from a bishop. \"Soot,\" she explains."
    :range => "declares the kitchen a swamp, takes hold of the red-hot door without noticing, and "
      + "has the range roaring with one match and some language."
    :cake => "advances on the batter with an arm that once stunned a camel. It surrenders. The "
      + "kitchen has never produced a finer seed cake, or a more frightened one."
    :parrot => "holds the toffee up to the hall chandelier, waits for the parrot to lean in, and "
      + "says the word. The bird goes white. It whispers the combination of the safe, as hush "
      + "money, into the nearest ear. Only that head knows it."
    :safe => "murmurs \"Pretty Polly, nine, nine, four\" in the study, and the fingers have the "
      + "safe open with an ease that raises questions. The silver teapot goes into a skirt pocket."
    :still => "unlocks the cellar, coughs at a particular brick, and carries the still through the "
      + "wall on five fingertips, like a tray of sherry."
    :clock =>
      "takes the cuckoo out of a hall umbrella, where anyone might have left it, and has it "
        + "back on its spring like a lady threading a needle. The newt is given a month's wages."
    :portrait =>
      "finds Sir Hector's disapproving end, and hangs him in the parlour without troubling "
        + "a chair. It is now clear that the one on the left is the horse."
    :piano =>
      "unlocks the parlour piano, turns it over, and thumps it like a sauce bottle. Out come "
        + "three years of rice pudding, in one piece, in the shape of a piano. It is in better tune."
    :shell =>
      "wipes the shell with the handkerchief, bawls \"Steady, the study!\" and draws the fuse "
        + "with the little finger raised. \"Or was it the other end?\" Five heads listen. It was not."
    :drain => "strikes a match, goes up the cellar drain, and calls something by name. The Easter "
      + "dumpling comes quietly. It hasn't a mark on it, and will do for Sunday."
    :boiler =>
      "takes the fourth valve in a bare hand, and asks if there will be anything further. The "
        + "boiler lets out one long, vulgar note, heard in two parishes. \"Very good, sir.\""
    :tea => "pours from the silver pot at the exact height due to a civil servant of the second "
      + "grade. The Inspector has never been so beautifully put in his place."
    :armchair =>
      "bellows \"Two, six, HEAVE!\" and opens the armchair like an oyster. The Inspector "
        + "is inside, a little shorter, still writing."
    :deeds => "unlocks the top of the parlour bookcase without so much as a tiptoe, and takes down "
      + "the deeds from under M, for Mortgaged."
    :crumpets =>
      "toasts a dozen crumpets at the parlour fire, by holding them in it. The Inspector "
        + "eats five, and gets butter on the Regulations."
    :spectacles => "vanishes under the parlour floor. There is a short negotiation. He comes up "
      + "with the spectacles, and those of the previous inspector."
  }
}
