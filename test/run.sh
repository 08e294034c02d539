#!/bin/sh
# Runs the built program, $PROGRAM, in an empty folder.
set -eu

printf 'start a\ngoal c\ndoor a b\ndoor a c red\n' > dungeon
test "$("$PROGRAM" dungeon)" = '3 rooms, 1 keys'
