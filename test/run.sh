#!/bin/sh
# Runs the built program, $PROGRAM, in an empty folder.
set -eu

printf 'start a\ngoal c\ndoor a b\ndoor a c red\n' > dungeon
"$PROGRAM" dungeon --target 1 | grep -q "unlock the red door, go to c"
