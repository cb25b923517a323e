# Notes

## Open questions
- Does "belongings stay with the body" forbid handing things over? It's read as a rule about
  sneezes. A thing can still change pockets by an order or a habit, and the narrator says so.
- The spec doesn't say how the game is won. Here the Inspector marks the household out of 100.

## Rules that must always hold
1. Every body has exactly one head, and no head is ever lost or in two places.
2. Heads change places at every sneeze.
3. What a head knows goes with it, and what's in a body's pockets stays behind.
4. A task gets done only by a head that knows how, on a body that is able.
5. A refusal tells me truly what is missing, and costs me nothing.
6. When a name could mean two people, I'm asked which half. The narrator never guesses.
7. The afternoon always ends, and I can always pass the inspection if I play well.
