#!/bin/sh
# A walk's time has to grow with its steps, and not with its stops times the dungeon's rooms. Each
# of these has 300,000 rooms with a stop in most of them, and takes a few seconds at most.
set -eu

# Prints a dungeon of this shape. Its stops are `all` rooms, or those with a `visit` or a `pin`.
draw() {
  awk -v shape="$1" -v stops="$2" 'BEGIN {
    rooms = 300000
    print "start r0\ngoal out\nchest r0\ndoor r" rooms, "out"
    for (room = 1; room <= rooms; room++) {
      if (shape == "corridor") from = room - 1
      if (shape == "closets") from = room - 2 + room % 2
      if (shape == "tree") from = int((room - 1) / 2)
      print "door r" from, "r" room, (stops == "pin" ? "k" room : "")
      if (stops == "pin") print "pin k" room, "r" from
      if (stops == "visit") print "visit r" room
    }
  }'
}

for case in "corridor all" "corridor pin" "closets visit" "tree all"; do
  draw $case > dungeon
  option=$([ "${case#* }" != all ] || echo --visit-all)
  timeout 20 "$PROGRAM" dungeon --target 0 $option > out || { echo "$case: exit $?"; exit 1; }
  [ "$(grep -c 'go to ' out)" = 600002 ]
done
