BLESS YOU, WHOEVER YOU ARE: THURSDAY

It is three o'clock at Catarrh Lodge, and the Inspector of Households is
coming back at four. Nothing has been left to chance. The pepper was put on a
high shelf, in a box, and at five to three the Colonel took it down to show
everyone how safe it was.

So Aunt Maud, the Colonel, Grimble the butler, Cook and young Pip have one
head each again, and the house has thought of some more things to go wrong.
Heads keep what they know. Bodies keep their talents, pockets and habits.

The Inspector has sent a colleague on ahead. Mr Lunge, late of Stray Dogs, has
a net. He will search the study, the hall, the kitchen and the cellar, and in
each he will net the first body that he finds under the wrong head. A netted
body can do nothing but sneeze, and every catch goes in the report.

Your cold is no better. Get the chores done, keep out of the net, and get
everyone back under the right head.
