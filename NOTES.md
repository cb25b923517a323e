# Notes

## Rules that must always hold
They hold on the ordinary day and on Thursday.
1. Every body has exactly one head, and no head is ever lost or in two places.
2. Heads change places at every sneeze.
3. At a sneeze, what a head knows goes with it, and what's in a body's pockets stays behind.
4. A task gets done only by a head that knows how, on a body that is able.
5. A refusal tells me truly what is missing, and costs me nothing.
6. When a name could mean two people, I'm asked which half. The narrator never guesses.
7. The afternoon always ends, and I can always pass the inspection if I play well.
8. Following the hints from the start passes the inspection, whatever Thursday's list.
9. Following the hints during tea never leaves me worse off than saying GOODBYE at any one of them,
   however I played before.
10. What LOOK and ASK tell me about who knows what is true when they say it.
11. The net holds a body, never a head. A netted body never leaves its room or does a task, and
    nobody in one piece is ever in the net.
12. An order with THEY or THEM does and costs just what it would with that person named in full.
13. Looking, asking and taking a hint never change who THEY are.
14. A hint never sends me to fail when two more orders could pass. From any such moment of tea,
    following the hints passes.
15. No turn is spent on a half, a person or an order that I didn't name.
16. Any clear name for a choice that "Which half?" offers does just what that choice's number does.

## Other rules
The rules of play that HELP gives are in src/help.txt, and Thursday's in src/thursday_help.txt.
Besides those:
- The game is won by the Inspector's marks.
- Orders and habits may move things from one body's pockets to another's, and the narrator says so.
- Nobody starts with their own head. The seed decides the opening shuffle and whose nose tickles.
- Every chore needs a mismatched pair, and every request at tea needs someone in one piece.
- Some tasks also need a thing in that body's pockets, or another task done first.
- Heads can't teach each other. Only the head that silences the parrot learns the combination. From
  then until the safe is opened, LOOK AT THE SAFE names that head.
- A tickle comes after the second order, and every fourth after that. The bodies take turns to be
  restless, on every other order. Neither happens after the order that ends the game.
- READY skips the tickles and habits of the time that it skips, apart from one that's due at once.
  That comes before the Inspector does, so he doesn't see it.
- The handkerchief doesn't stifle a sneeze that was ordered.
- The Inspector sees a sneeze if any head lands in the parlour. Marks can go below zero.
- The game ends early once the day's six chores and the five requests are done and every head is home.
- A line with an unknown word is refused whole. It leaves the narrator's question open, as does one
  that gets blank looks. Any other command that isn't an answer drops the question.
- A line with an escape character in it, as an arrow key sends, gets blank looks whatever its words.
- So that no turn is spent on a guess, a line isn't an order if its names are the wrong way round
  ("sneeze at Pip, Cook"), if it's passed on ("Cook, tell Pip to sneeze"), or if it has a part that
  the order can't use ("Cook, wait", "bake the cake in the cellar", "go from the hall").
- Two orders on a line get blank looks, whatever joins them, even an unknown word such as THEN. That
  includes the same order twice, and "fetch the matches and light the range". Going to a task's own
  room to do it is one order, and so are "sniff the pepper and sneeze" and "sneeze and swap heads".
- PLEASE at the start or the end of a command, with or without a comma, changes nothing.
- A line with a question mark, or with WHAT, IS, DOES, KNOW or ABOUT anywhere in it, is never an order
  or an answer.
- "Cook's head on Pip's body" is one name, like "Cook-on-Pip". In an order, an answer, ASK or LOOK,
  it's refused unless they're together.
- A name with three or more people in it is refused at no cost. Any three that are joined only by ON
  count, so "sneeze Maud's body on Pip-on-Cook" is refused too. "The head on Cook-on-Pip" gets blank
  looks wherever it stands, whether or not they're together.
- "Take the keys from Pip" is refused unless the Pip who's meant has them. "Take the keys" gets them
  from whoever does.
- A name with 's straight before a thing ("Cook's keys", or "cooks keys") is never the one who is to
  get it. A gift that names nobody to get it is refused at no cost, without asking which half.
- "Pip's body, give Pip's toffee to Cook" does what "give the toffee" would, if the owner is either half
  of the giver. With any other owner it's refused at no cost, and doesn't change who THEY are.
- HER and HIS say whose before a noun ("her keys", "her head"), and alone are never names. A sneeze at,
  a gift to or a fetch from somebody who isn't named ("sneeze at her", "sneeze at") is refused at no
  cost. So is an order that's passed on to her ("Pip, send her to the hall").
- A line that's only a name answers "Which half?" if it's clearly one of the two pairs on offer, by
  either of that pair's halves. With ASK or LOOK before it, it's no answer.
- ASK and LOOK don't ask which half. ASK COOK means her head, and LOOK AT COOK shows both halves.
  "The head on Cook" is whichever head her body has, and LOOK AT COOK-ON-PIP tells only of the head.
- Hints cost nothing. The hint for the 30th order is the one that earns most, or else GOODBYE.
- Hints watch the clock during tea, and not before. One may spend marks that later hints win back,
  and it may count on a tickle that the board doesn't show yet.
- A hint offers GOODBYE only if no single order, followed by GOODBYE, would earn more. Before the 30th
  order, it then says that the rest isn't worth the time that's left.
- When the hints' own plan would fail, a hint at tea is the one order that would pass, or else the
  first of the two that would pass with most marks.
- QUIT, or the end of the input, ends the game with no report. Nothing is saved.

### THEY and THEM
- Both are one name, for the head and the body that were last given an order, as they were paired
  when it was given. It goes wherever a name does, but gets blank looks if ON joins it to another.
- An order counts, carried out or refused, once it's settled who everyone in it is. A gift that names
  no giver is an order to whoever had the thing. Nothing else changes who is meant.
- Until then, a line that needs THEY is told that there's none yet, before any question about its
  other names. That costs nothing and, like a pair that doesn't exist, drops an open question.
- While that head is off that body, an order asks "Which half of Cook-on-Grimble do you mean?". HEAD,
  BODY, COOK'S HEAD and GRIMBLE'S BODY all answer it. THEY H and THEY B say which beforehand, but
  "they head to the hall" doesn't.
- THEM answers "Who is to do that?". It answers "Which half of Cook?" only if it names a half of her, or
  clearly names one of the two choices.
- ASK THEM tells what that head knows. LOOK AT THEM, or THEM alone, then tells of the body that's
  under it now.
- Hints give names in full.

### The day's list
- The ordinary day has the first six chores in src/agenda.stet. On Thursday the seed draws six of all
  twelve, with the parrot and the safe together or not at all. Any of the 420 lists can come up.
- A seed has the same opening shuffle and tickles on either day.
- A chore that's off the list has been seen to. It earns nothing, holds nothing up, and isn't in LIST
  or the report. Ordering it is refused at no cost, as not today's, without asking who is to do it.
- The words of all twelve chores are understood on either day.
- With no safe on the list, the teapot starts with Cook's body.
- ASK and LOOK give only the secrets that the day's chores and requests need.
- On the ordinary day, HELP and one line after the report mention `--thursday`.

### The net
- A search that finds no wrong head is told, as is each catch and release.
- Any order to a netted body but a plain SNEEZE is refused, naming the net. A refused task also gets
  whatever refusal it would have got out of the net.
- A body that's in the net when an order is given loses that turn at its habit, even if the order
  frees it. Other bodies' habits reach its pockets.
- A body is let go the moment that its own head lands on it, even if a tickle then takes it off again.
- READY skips every search that's left, even one due at once. A tickle or habit that's due comes
  before the colleague lets go and leaves.
- Thursday's report always has a line for the net, and the ordinary day's never does.
- A hint never gives an order that would be refused. On Thursday it may be WAIT, or it may let a
  body be netted to get a chore done. Before tea, it counts only on what the board shows.
