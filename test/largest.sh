#!/bin/sh
# Runs the longest dance that's allowed through the built program, in five shapes: with a move on
# every beat, nine figures deep, with a `renumber` after every beat, as waits, and with a note on
# every beat. The first and third go through every command, and also have a twin full of problems.
set -eu

# A move on every beat, and then two at once on every beat, with the most meetings.
cat > in <<'END'
step walk: step
step stamp: left
tune Endless: A: 25000 bars
dance Clean:
  tune: Endless
  A: 50000 times: partners mirror:
    walk, up 1, quarter turn left
    walk, to home
dance Muddled:
  tune: Endless
  A: 50000 times:
    together:
      stamp, to centre
      walk
    together:
      walk, to home
      walk
END

for command in check crib diagram beats; do
  "$PROGRAM" "$command" in --dance Clean > out
  test "$(tail -n 1 out)" = 'Clean: no problems'
done

code=0
"$PROGRAM" check in --dance Muddled > out || code=$?
test "$code" = 1
tail -n 1 out | grep -qF 'bar 25000, beat 4 (A): all six have 2 instructions at once'

# Each of the 15 pairs meets in the centre 50,000 times, and goes home in between.
test "$(grep -c 'are on one spot' out)" = 750000

# The limit on all of a dance's figures leaves room for the longest dance to be nine figures deep.
{
  echo 'step double: step step step hop'
  echo 'tune Endless: A: 25000 bars'
  echo 'figure f1: 25000 times: double'
  for n in 2 3 4 5 6 7 8 9; do echo "figure f$n: f$((n - 1))"; done
  printf 'dance Nested:\n tune: Endless\n A: f9\n'
} > in
test "$("$PROGRAM" check in)" = 'Nested: no problems'

# The longest dance again, with a `renumber` after every beat.
cat > in <<'END'
step walk: step
tune Endless: A: 25000 bars
figure move on: together:
  1: walk, to place 2
  2: walk, to place 4
  3: walk, to place 1
  4: walk, to place 6
  5: walk, to place 3
  6: walk, to place 5
dance Round:
  tune: Endless
  A: 100000 times:
    move on
    100000 times: 100000 times: renumber
dance Astray:
  tune: Endless
  A:
    walk, up 1
    99999 times:
      renumber
      walk
END

for command in check diagram beats crib; do
  "$PROGRAM" "$command" in --dance Round > out
  test "$(tail -n 1 out)" = 'Round: no problems'
done

test "$(grep -c 'now dancing as' out)" = 600000

code=0
"$PROGRAM" check in --dance Astray > out || code=$?
test "$code" = 1
test "$(grep -c "can't renumber" out)" = 99999

# The longest wait, with a line and a `renumber` for every beat, and then the most waits.
cat > in <<'END'
step spring: jump
tune Endless: A: 25000 bars
dance Still:
  tune: Endless
  A: 100000 times:
    stand
    renumber
dance Fitful:
  tune: Endless
  A: 50000 times:
    stand
    spring
END

"$PROGRAM" crib in > out
test "$(grep -c 'stand for 25,000 bars' out)" = 6
test "$(grep -c 'stand for 1 beat' out)" = 300000

# A note on every beat, from the longest step and from a short one that's danced again and again.
{
  echo 'step long:'
  yes '  step "left"' | head -n 100000
  printf 'step short:\n  step "left"\n  hop "left"\n'
  echo 'tune Endless: A: 25000 bars'
  printf 'dance Once:\n tune: Endless\n A: partners mirror: long\n'
  printf 'dance Often:\n tune: Endless\n A: partners mirror: short x50000\n'
} > in
"$PROGRAM" crib in > out
test "$(grep -c '"left"' out)" = 600000
test "$(grep -c '"right"' out)" = 600000
