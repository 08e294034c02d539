#!/bin/sh
# Runs the built program, $PROGRAM, with its C module, in an empty folder.
set -eu

expect_text() {
  grep -qF -- "$1" out || { echo "expected '$1', but got: $(head -n 20 out)"; exit 1; }
}

printf 'start a\ngoal c\ndoor a b\ndoor a c red\n' > small
"$PROGRAM" small --target 1 > out
expect_text 'unlock the red door, go to c'
expect_text 'Backtracking: 1 of 3 steps, on target'

# This has as many keys as the default limit on tests allows, and only one placement works.
awk 'BEGIN {
  print "start r0\ngoal r9997"
  for (room = 1; room <= 9997; room++) print "door r" room - 1, "r" room, "k" room
}' > corridor
"$PROGRAM" corridor --target 0 > out
expect_text 'None of its shuffles could be finished.'
expect_text 'Tests: 10000 (10000 to place, 0 to exchange)'
expect_text 'Backtracking: 0 of 9997 steps, on target'

# A thousand rooms, where each leads to two more and every third is locked.
awk 'BEGIN {
  print "start r1\ngoal r999"
  for (room = 2; room <= 1000; room++) print "door r" int(room / 2), "r" room, (room % 3 ? "" : "k" room)
}' > branching
"$PROGRAM" branching --target 300 > out
sed -n '/^== New/,$p' out | grep -q '^Backtracking: 300 of .* on target$'

# Every chest is in the hall, so no exchange can change anything.
awk 'BEGIN {
  print "start hall\ngoal r1"
  for (room = 1; room <= 2000; room++) print "door hall r" room, "k" room "\nchest hall"
}' > hoard
timeout 30 "$PROGRAM" hoard --target 5 > out
expect_text 'Tests: 2003 (2003 to place, 0 to exchange)'

# The player has to see all of the thousand rooms, and the old shuffle cuts many of them off.
"$PROGRAM" branching --target 300 --visit-all --max-tests 1000 > out
expect_text 'Its placement cuts off required rooms: '
expect_text 'Tests: 1000 (336 to place, 664 to exchange)'
[ "$(grep -c 'go to ' out)" = 999 ]

# Requiring the whole corridor still leaves just enough tests.
"$PROGRAM" corridor --target 0 --visit-all > out
expect_text 'Tests: 10000 (10000 to place, 0 to exchange)'

# With an empty start, the corridor needs a closet for its first key. Every other key is pinned.
awk 'BEGIN {
  print "door r0 closet"
  for (room = 2; room <= 9997; room += 2) print "pin k" room, "r" room - 1
}' | cat corridor - > closeted
"$PROGRAM" closeted --target 1 --empty-start --max-tests 5002 > out
expect_text 'Tests: 5002 (5002 to place, 0 to exchange)'
expect_text 'go to closet, take the k1 key'
grep -q 'start in r0$' out

# The hall's two thousand chests are the only ones.
status=0
"$PROGRAM" hoard --target 5 --empty-start 2> out || status=$?
[ "$status" = 1 ]
expect_text 'it has more keys than chests. With --empty-start'

# The player enters all of this corridor anyway, so requiring it changes nothing, and costs little.
awk 'BEGIN {
  print "start r0\ngoal out\ndoor r10000 out gold"
  for (room = 1; room <= 10000; room++) print "door r" room - 1, "r" room
}' > passage
"$PROGRAM" passage --target 10 > plain
timeout 30 "$PROGRAM" passage --target 10 --visit-all > out
cmp plain out
