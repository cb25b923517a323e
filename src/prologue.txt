BLESS YOU, WHOEVER YOU ARE

It is three o'clock at Catarrh Lodge. The Inspector of Households is coming to
tea at four, and somebody has spilled the pepper: the special pepper, which
the Colonel brought home from a temple that had asked him not to.

When the sneezing stops, Aunt Maud, the Colonel, Grimble the butler, Cook and
young Pip have one head each, and that is the most that can be said for it.
Heads keep what they know. Bodies keep their talents, pockets and habits.

You have a cold, and can't smell a thing. That puts you in charge. Get the
chores done, and then get everyone back under the right head.
