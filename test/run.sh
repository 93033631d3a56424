#!/bin/sh
# Plays whole games through the built program, $PROGRAM.
set -e

# Gives the same answer to every question.
always() {
  answer=$1
  shift
  yes "$answer" | head -n 200 | "$PROGRAM" "$@"
}

# A game can be played again from the seed that it prints.
always clerk > first
seed=$(sed -n '1s/.*(seed \(.*\))/\1/p' first)
always clerk --seed "$seed" > second
diff first second
grep -q 'The reckoning' first

# A huge line and bytes that aren't text are only mistakes.
{ head -c 10000000 /dev/zero | tr '\0' 9; printf '\n\377\376\nquit\n'; } | "$PROGRAM" --seed 1 > out
test "$(grep -c '^Give a number or a dash' out)" = 2

code=0
"$PROGRAM" --seed soon 2> err || code=$?
test "$code" = 2
