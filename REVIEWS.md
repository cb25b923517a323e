# Reviews

## 2027-01-08, after THEY and THEM
Lines are for `--seed 1`, from the start, and a slash parts the lines that are typed.

### Bugs, worst first
1. **The narrator guesses a half, and spends a turn on it.**
   - Input: `cook, head on down to the cellar`. So too "head on into the study", "head on up to the
     study", and `grimble b, sneeze / they head on down to the cellar`.
   - Right: "Which half?", at no cost, as "cook, head down to the cellar" and "cook, head on to the
     cellar" both get. HEAD is a verb here, and by rule 6 of NOTES.md the narrator never guesses.
   - Seen: no question. Cook-on-Grimble glides to the cellar, and it's 3:03.
2. **"Sneeze at her" is carried out as a sneeze at nobody.**
   - Input: `cook b, go to the hall / colonel b, sneeze at her`.
   - Right: a refusal or a question at no cost, as "at him" gets, or else what "at them" does. NOTES.md
     says that a line with a part that the order can't use isn't an order.
   - Seen: Grimble-on-Colonel stays in the study and sneezes alone. He swaps heads with
     Cook-on-Grimble, Pip-on-Cook is untouched, and it's 3:06.
   - Likewise `pip b, sneeze at` is a plain sneeze, and `give the matches to her, pip b` spends a turn
     having them given to Pip's body, who was the one addressed.
3. **Two orders on one line are carried out as a third.**
   - Input: `cook b, sneeze. maud b, sneeze.`, or the same joined by a semicolon or AND.
   - Right: "One plain order at a time", at no cost, by the same line of NOTES.md. Two GO orders on
     one line do cost nothing.
   - Seen: Pip-on-Cook walks to the parlour and sneezes at Colonel-on-Maud, which neither order says.
     It's 3:03.
4. **THEM answers "Which half?" where the same person's full name doesn't.**
   - Input: `cook b, go to the hall / cook, go to the cellar / pip-on-cook`, and the same with `them`
     as the last line. THEY are Pip-on-Cook, and the narrator offers "The BODY, under Pip's head".
   - Right: both send Pip-on-Cook to the cellar. By rule 12, THEM does and costs just what the full
     name would. The other choice's full name, "cook-on-grimble", is taken as an answer.
   - Seen: "them" sends him, and it's 3:06. "pip-on-cook", or "pip's head on cook's body", tells what
     Pip's head knows and drops the order without a word. It's still 3:03, and "body" then gets "Whose?".

### For the owner to decide
- **THEY after a sneeze** (the open question in NOTES.md). After `grimble b, sneeze`, LOOK AT THEM tells
  of Cook's body, which is under the head now, but THEY B means Grimble's, which had the order. So a
  player can look at one set of pockets and then order another. It isn't rare: THEY were apart before
  about three lines in ten of my random games.
- **THEM can hand an order to someone else.** In `grimble b, sneeze / grimble, go to the cellar / them /
  head`, Cook goes, with neither half of Grimble. The second question does offer her.
- **ASK with a task and no ABOUT is an order.** `ask maud h chimney` unblocks it, costs a turn and
  changes who THEY are, though a player who uses HELP's short forms may mean it as a question.
- **One word of a task orders it** (a limit in README.md). `colonel b, fetch the keys / colonel b, get
  the gin` hides the still. I saw it do no worse than a chore that's on the list.

### What I tried, and found nothing in
- 400 random games on both days, each beside a twin that heard full names for THEY and THEM while
  they were together. Every reply matched, every body had one head, and none of 6,804 hints was
  refused when typed back.
- 300 games played by typing the hints, half on each day. All passed, and the lowest had 78.
- 300 games of random words, eight kinds of 5 MB line (each under 0.2 s), bytes that aren't UTF-8, CR LF,
  the largest and smallest seeds, and the game piped into itself. Nothing crashed.
- About 80 odd wordings by hand, mostly of THEY, answers and gifts. The bugs above came from those.

## 2027-01-08, a second look: the terminal, answers, and hints in mid-game
The code is the same, so the four bugs above still stand. Lines are for `--seed 1` unless others are given.

### Bugs, worst first
1. **An arrow key picks a half, and spends a turn on it.**
   - Input: in a terminal, `cook, go to the cellar`. At the numbered choices press Down, Up and Enter.
     Or `printf 'cook, go to the cellar\n\033[B\033[A\n' | tmp/main --seed 1`.
   - Right: blank looks, with the question left open, as Up alone gets. No half was named, and by rule 6
     the narrator never guesses. A player who took it for a menu would think they were back on HEAD.
   - Seen: it's taken as BODY. Pip-on-Cook bustles to the cellar, and it's 3:03. Down alone does the
     same, and Home is taken as HEAD.
2. **The choice that "Which half?" offers isn't taken as an answer.**
   - Input: `cook, go to the cellar / the head, on grimble's body`, with or without the second comma.
     The first choice reads "The HEAD, on Grimble's body, in the hall".
   - Right: Cook-on-Grimble goes to the cellar. She does after "cook's head on grimble's body", and
     when "the head on grimble's body" answers "Who is to do that?".
   - Seen: it tells what Cook's head knows, and drops the order without a word. "head" then gets
     "Whose?". No time is lost. It's akin to bug 4 above, but has nothing to do with THEY.

### For the owner to decide
- **A hint can say GOODBYE to a game that two plain orders would win** (a gap named in README.md). With
  `--seed 38 --thursday`, WAIT 12 times and then follow the hints. At 4:15, with five orders left, the
  hint is "The rest isn't worth the time that's left", and GOODBYE fails with 59. But `cook b, fetch
  handkerchief / maud b, tea / goodbye` passes with 64, and needs only what the board shows. Of 126
  random games that failed on a hinted GOODBYE, my model of the rules could still pass 11.
- **A hint to dodge the net can save nothing** (also named). With `--seed 14 --thursday`, WAIT 5 times
  and follow three hints. The third spends an order getting Grimble-on-Colonel out of the hall, and
  Pip-on-Grimble is netted there instead, for the same 3 marks.
- **Answering "Which half?" by its room starts another order.** The choices name rooms, but a room
  with no verb means GO. In `colonel b, sneeze at cook / in the hall / colonel b`, the second line gets
  "Who is to do that?", which reads as if it were about the sneeze. The third spends a turn on a walk
  to the hall, and nobody sneezes.
- **1 and 2 are halves even with no question open.** `colonel b, give cook 1 match` goes to Cook's head,
  and `colonel b, give cook 2 matches` to her body, each without asking and for a turn.
- **LOOK AT a task doesn't tell all that it takes,** though HELP offers it for that. The deeds have no
  word of the keys, which LIST does show. Neither LOOK nor LIST says that the chimney comes before the
  range, or the range before the cake. A refusal does.

### What I tried, and found nothing in
- 4,000 games, half on each day, beside a model of the rules that I wrote for this review. Each began
  with up to 30 turns of random orders, or of those mixed with hints, and went on by the hints. Every
  head, room, pocket, netting and line of marks matched, as did which orders were refused. That covers
  the habits, tickles, who is caught and which sneezes are seen, which README.md calls only tested.
- In those games no hint was refused, took over 0.01 s, blamed a net that wasn't there, or wrongly said
  that nothing was left. Rule 9 always held.
- A real terminal's prompt and Ctrl-D, output through a pipe, a last line with no newline, a byte order
  mark, a closed input, a folder as input, a full output, and bad or repeated options.
- About 100 more wordings by hand, mostly of answers, two-part names and orders to a netted body.
