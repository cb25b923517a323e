#!/bin/sh
# Plays the built program, $PROGRAM. It runs in an empty folder.
set -eu

# A player who does nothing is condemned.
yes wait | head -n 40 | "$PROGRAM" --seed 1 > out
grep -q '^CONDEMNED' out

# Bytes that aren't text, and a line of 5 MB, get a polite answer.
{ printf '\377\033[2J\n'; yes cook | head -n 1000000 | tr '\n' ' '; printf '\nquit\n'; } | "$PROGRAM" > out
grep -q 'is not used in this house' out
grep -q 'Five heads look blank' out
grep -q 'You slip out' out
