# Notes

## Rules that must always hold
They hold on the ordinary day and on Thursday.
1. Every body has exactly one head, and no head is ever lost or in two places.
2. Heads change places at every sneeze. What a head knows goes with it, and what's in a body's
   pockets stays behind.
3. A task gets done only by a head that knows how, on a body that is able.
4. A refusal tells me truly what is missing, and costs me nothing.
5. The narrator never guesses. When a name could mean two people I'm asked which half, and no turn is
   spent on a half, a person or an order that I didn't name.
6. Any clear name for a choice that "Which half?" offers does just what that choice's number does.
7. An order with THEY or THEM does and costs just what it would with that person named in full.
   Looking, asking and taking a hint never change who THEY are.
8. What LOOK and ASK tell me about who knows what is true when they say it.
9. The net holds a body, never a head. A netted body never leaves its room or does a task, and
   nobody in one piece is ever in the net.
10. The afternoon always ends, and I can always pass the inspection: following the hints from the
    start passes it, whatever Thursday's list.
11. However I played before, following the hints during tea never leaves me worse off than saying
    GOODBYE at any one of them, and it passes from any moment at which two more orders could.

## Other rules
HELP gives the rules of play, from src/help.txt and src/thursday_help.txt. These are the rest, apart
from those in SPEC.md and README.md.

### Play
- Every chore needs a mismatched pair, and every request at tea needs someone in one piece.
- Heads can't teach each other. From the silencing of the parrot until the safe is opened, LOOK AT
  THE SAFE names the head that has learned the combination.
- The narrator tells of each thing that an order or a habit moves from one body's pockets to another's.
- A tickle comes after the second order, and every fourth after that. The bodies take turns to be
  restless, on every other order. Neither happens after the order that ends the game.
- READY skips every search that's left, even one due at once. It skips the tickles and habits too,
  apart from one that's due at once. That comes before the colleague lets go and leaves, and before
  the Inspector can see it.
- The handkerchief doesn't stifle a sneeze that was ordered.
- The Inspector sees a sneeze if any head lands in the parlour. Marks can go below zero.
- The game ends early once the day's six chores and the five requests are done and every head is home.

### The day's list
- The ordinary day has the first six chores in src/agenda.stet. Its HELP, and one line after its
  report, mention `--thursday`.
- The words of all twelve chores are understood on either day. One that's off the list earns nothing,
  and isn't in LIST or the report. Ordering it is refused as not today's, without asking who is to do it.
- ASK and LOOK give only the secrets that the day's chores and requests need.

### The net
- Each search, catch and release is told. Thursday's report, and only Thursday's, always has a line
  for the net.
- A task that's refused for the net also gets whatever refusal it would have got out of the net.
- A body that's in the net when an order is given loses that turn at its habit, even if the order
  frees it.
- A body is let go the moment that its own head lands on it, even if a tickle then takes it off again.

### Reading a line
- PLEASE at the start or the end of a command, with or without a comma, changes nothing.
- "Cook's head on Pip's body" is one name, like "Cook-on-Pip". "The head on Cook" is whichever head
  her body has.
- HER and HIS say whose before a noun ("her keys", "her head"), and alone are never names. A name with
  's straight before a thing ("Cook's keys", or "cooks keys") says whose it is, and never who gets it.
- "Take the keys" gets them from whoever has them. "Take the keys from Pip" is refused unless the Pip
  who's meant does.
- Going to a task's own room to do it is one order, and so are "sniff the pepper and sneeze" and
  "sneeze and swap heads".
- ASK and LOOK don't ask which half. ASK COOK means her head, LOOK AT COOK shows both halves, and LOOK
  AT COOK-ON-PIP tells only of the head.

### What's refused
A line is refused whole, at no cost, if it has any of these.
- An unknown word.
- An escape character, as an arrow key sends, or two orders, even the same one twice or "fetch the
  matches and light the range". These get blank looks, even beside an unknown word such as THEN.
- An order or an answer that's put as a question, with a question mark or with WHAT, IS, DOES, KNOW or
  ABOUT anywhere in the line.
- An order whose names are the wrong way round ("sneeze at Pip, Cook"), that's passed on ("Cook, tell
  Pip to sneeze", "Pip, send her to the hall"), or that has a part which it can't use ("Cook, wait",
  "bake the cake in the cellar", "go from the hall").
- A sneeze at, a gift to or a fetch from somebody who isn't named ("sneeze at her", "sneeze at", "give
  Cook's keys"). The narrator doesn't first ask which half.
- A gift whose named owner is no half of its giver, which doesn't change who THEY are. With either half
  as the owner, "give Pip's toffee to Cook" does what "give the toffee to Cook" would.
- A name for a head and a body that aren't together, in an order, an answer, ASK or LOOK.
- A name that ON stretches too far, wherever it stands: three or more people ("sneeze Maud's body on
  Pip-on-Cook"), THEY with anyone else, or "the head on Cook-on-Pip". These get blank looks, whoever
  is together.

### Answering the narrator
- Only a line that's just a half or a name is an answer, so one with ASK or LOOK before the name isn't.
- HEAD, BODY and a clear name for either half of a pair on offer all answer "Which half?".
- THEM answers "Who is to do that?". It answers "Which half of Cook?" only if it names a half of her,
  or clearly names one of the two choices.
- An unknown word or blank looks leave the question open. Any other command that isn't an answer drops
  it, as does an answer that names a pair which doesn't exist, or THEY before there are any.

### THEY and THEM
- Both are one name, for the head and the body that were last given an order, as they were paired
  when it was given. An order counts, carried out or refused, once it's settled who everyone in it is.
  A gift that names no giver is an order to whoever had the thing.
- Until the first such order, a line that needs THEY is told that there's none yet, at no cost, and
  before any question about its other names.
- While that head is off that body, an order asks "Which half of Cook-on-Grimble do you mean?". THEY H
  and THEY B say which beforehand, but "they head to the hall" doesn't.
- ASK THEM tells what that head knows. LOOK AT THEM, or THEM alone, then tells of the body that's
  under it now.

### Hints
- Before tea, hints don't watch the clock, and count only on what the board shows. On Thursday one may
  be WAIT.
- During tea, a hint may spend marks that later hints win back, and may count on a tickle that the
  board doesn't show yet.
- When the hints' own plan would fail, a hint at tea is the one order that would pass, or else the
  first of the two that would pass with most marks.
- The hint for the 30th order is the one that earns most, or else GOODBYE. An earlier hint to give up
  says that the rest isn't worth the time that's left.
