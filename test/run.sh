#!/bin/sh
# Plays the built program, $PROGRAM. It runs in an empty folder.
set -eu

# A player who does nothing is condemned.
yes wait | head -n 40 | "$PROGRAM" --seed 1 > out
grep -q '^CONDEMNED' out

# Bytes that aren't text, an escape sequence and a line of 5 MB each get a polite answer.
{ printf '\377[2J\n\377\033[2J\n'; yes cook | head -n 1000000 | tr '\n' ' '; printf '\nquit\n'; } | "$PROGRAM" > out
grep -q 'is not used in this house' out
[ "$(grep -c 'Five heads look blank' out)" = 2 ]
grep -q 'You slip out' out

# On Thursday that player also has three bodies netted, and the long line is no more trouble.
{ yes drain | head -n 1000000 | tr '\n' ' '; echo; yes wait | head -n 40; } | "$PROGRAM" --thursday --seed 1 > out
grep -q 'Bodies, netted\.* *-9$' out
grep -q '^CONDEMNED. Two visits' out

# Nor is a long line of THEMs, which leaves THEY as they were.
{ echo 'pip b, bake'; yes 'them head on to' | head -n 300000 | tr '\n' ' '; printf '\nthey, go to the hall\n'; } | "$PROGRAM" --seed 1 > out
grep -q '^Say who and where' out
grep -q '^Maud-on-Pip scampers to the hall' out

# Nor are 5 MB of orders on one line.
yes 'cook b, sneeze.' | head -n 320000 | tr '\n' ' ' | "$PROGRAM" --seed 1 > out
grep -q '^Five heads look blank' out
