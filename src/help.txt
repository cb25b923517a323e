An order takes three minutes, walking included. A refusal takes none.
  COOK, BAKE THE CAKE         or any other task on the list
  COOK, SNEEZE AT PIP         go to Pip's room and sneeze (or just SNEEZE)
  COOK, GO TO THE HALL        or the parlour, study, kitchen or cellar
  COOK, FETCH THE KEYS        or GIVE THE KEYS TO COOK
  THEY, FETCH THE KEYS        THEY or THEM is whoever last had an order
  WAIT
  READY, GOODBYE              let the Inspector in early, or show him out
When someone is in two places, say COOK'S HEAD or COOK'S BODY, or you will be
asked which. COOK H CAKE and COOK H SNEEZE PIP B will do. COOK-ON-PIP means
Cook's head on Pip's body.

These take no time.
  LOOK, LIST                  who is on whom, and what's left to do
  ASK, ASK COOK               what the heads know
  LOOK AT COOK                her knowledge, talent, pockets and habit
  LOOK AT THE SAFE            what a task takes
  HINT, HELP, QUIT

At a sneeze, two in a room swap heads. In a crowd, each head moves down to the
next body in order of precedence, and the last goes to the top:
  Aunt Maud, the Colonel, Grimble, Cook, Pip
Someone who sneezes alone swaps with the next on that list, wherever they are.

A tickle makes a head sneeze by itself, unless its body has the handkerchief.
A restless body follows its habit, unless you give that body the next order.

The Inspector gives 10 marks for a chore (5 if it's late), 5 for each thing he
asks for at tea, and 3 for each head that ends up at home. He takes off 5 for
each sneeze that he sees from the parlour. It takes 60 to pass.
