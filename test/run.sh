#!/bin/sh
# Runs the built program, $PROGRAM, with its C module. Each case draws its own dungeon, in a folder
# of its own.
set -eu

expect_text() {
  grep -qF -- "$1" out || { echo "expected '$1', but got: $(head -n 20 out)"; exit 1; }
}

# This has as many keys as the default limit on tests allows, and only one placement works.
draw_corridor() {
  awk 'BEGIN {
    print "start r0\ngoal r9997"
    for (room = 1; room <= 9997; room++) print "door r" room - 1, "r" room, "k" room
  }'
}

# A thousand rooms, where each leads to two more and every third is locked.
draw_branches() {
  awk 'BEGIN {
    print "start r1\ngoal r999"
    for (room = 2; room <= 1000; room++) print "door r" int(room / 2), "r" room, (room % 3 ? "" : "k" room)
  }'
}

# Two thousand locked rooms off a hall, which is the start and has every chest.
draw_hoard() {
  awk 'BEGIN {
    print "start hall\ngoal r1"
    for (room = 1; room <= 2000; room++) print "door hall r" room, "k" room "\nchest hall"
  }'
}

small_dungeon_meets_its_target() {
  printf 'start a\ngoal c\ndoor a b\ndoor a c red\n' > dungeon
  "$PROGRAM" dungeon --target 1 > out
  expect_text 'unlock the red door, go to c'
  expect_text 'Backtracking: 1 of 3 steps, on target'
}

corridor_has_just_enough_tests() {
  draw_corridor > dungeon
  "$PROGRAM" dungeon --target 0 > out
  expect_text 'None of its shuffles could be finished.'
  expect_text 'Tests: 10000 (10000 to place, 0 to exchange)'
  expect_text 'Backtracking: 0 of 9997 steps, on target'
}

required_corridor_has_just_enough_tests() {
  draw_corridor > dungeon
  "$PROGRAM" dungeon --target 0 --visit-all > out
  expect_text 'Tests: 10000 (10000 to place, 0 to exchange)'
}

# Every other key is pinned.
empty_start_puts_the_first_key_in_a_closet() {
  draw_corridor > dungeon
  awk 'BEGIN {
    print "door r0 closet"
    for (room = 2; room <= 9997; room += 2) print "pin k" room, "r" room - 1
  }' >> dungeon
  "$PROGRAM" dungeon --target 1 --empty-start --max-tests 5002 > out
  expect_text 'Tests: 5002 (5002 to place, 0 to exchange)'
  expect_text 'go to closet, take the k1 key'
  grep -q 'start in r0$' out
}

branches_meet_a_high_target() {
  draw_branches > dungeon
  "$PROGRAM" dungeon --target 300 > out
  sed -n '/^== New/,$p' out | grep -q '^Backtracking: 300 of .* on target$'
}

required_branches_are_all_entered_though_the_shuffle_cuts_some_off() {
  draw_branches > dungeon
  "$PROGRAM" dungeon --target 300 --visit-all --max-tests 1000 > out
  expect_text 'Its placement cuts off required rooms: '
  expect_text 'Tests: 1000 (336 to place, 664 to exchange)'
  [ "$(grep -c 'go to ' out)" = 999 ]
}

hoard_has_nothing_to_exchange() {
  draw_hoard > dungeon
  timeout 30 "$PROGRAM" dungeon --target 5 > out
  expect_text 'Tests: 2003 (2003 to place, 0 to exchange)'
}

empty_start_leaves_the_hoard_no_chests() {
  draw_hoard > dungeon
  status=0
  "$PROGRAM" dungeon --target 5 --empty-start 2> out || status=$?
  [ "$status" = 1 ]
  expect_text 'it has more keys than chests. With --empty-start'
}

# The player enters all of this passage anyway.
requiring_a_passage_changes_nothing_and_costs_little() {
  awk 'BEGIN {
    print "start r0\ngoal out\ndoor r10000 out gold"
    for (room = 1; room <= 10000; room++) print "door r" room - 1, "r" room
  }' > dungeon
  "$PROGRAM" dungeon --target 10 > plain
  timeout 30 "$PROGRAM" dungeon --target 10 --visit-all > out
  cmp plain out
}

# The last name that's printed is the case that failed.
run_case() {
  echo "$1"
  mkdir "$1"
  (cd "$1"; "$1")
}

run_case small_dungeon_meets_its_target
run_case corridor_has_just_enough_tests
run_case required_corridor_has_just_enough_tests
run_case empty_start_puts_the_first_key_in_a_closet
run_case branches_meet_a_high_target
run_case required_branches_are_all_entered_though_the_shuffle_cuts_some_off
run_case hoard_has_nothing_to_exchange
run_case empty_start_leaves_the_hoard_no_chests
run_case requiring_a_passage_changes_nothing_and_costs_little
