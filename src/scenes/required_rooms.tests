// Rooms that a `visit` line or --visit-all requires.
import server/scenarios { run_command }
import ../main { chests_too_late, from_both, out_of_tests, refused, with_dungeon }

with scenarios

// With seed 2, the old shuffle puts the red key in the shrine.
const locked_shrine = "start hall\ngoal out\ndoor hall out\ndoor hall shrine red\n"
  + "chest hall\nchest shrine\nvisit shrine\n"

test "a required room is visited though that misses the target" {
  dungeon = """
    start hall
    goal out
    door hall out
    door hall cell
    door hall shrine red
    door hall attic
    door shrine vault gold
    pin red cell
    pin gold shrine
    visit shrine
    """

  plan = """
    Backtracking: 2 of 5 steps, 2 over the target of 0

    Keys:
      red   in cell    (pinned)
      gold  in shrine  (pinned)

    Walkthrough:
          start in hall
      1.  go to cell, take the red key
      2.  back to hall
      3.  unlock the red door, go to shrine (required), take the gold key
      4.  back to hall
      5.  go to out
    """

  with_dungeon(dungeon, () => { expect run_command("dungeon --target 0") == from_both(plan) })
}

test "the player goes round a shut goal" {
  dungeon = """
    start hall
    goal out
    door hall out
    door out shrine
    door hall east
    door east bridge
    door bridge shrine
    visit shrine
    """

  plan = """
    Backtracking: 0 of 4 steps, on target

    Keys:
      none

    Walkthrough:
          start in hall
      1.  go to east
      2.  go to bridge
      3.  go to shrine (required)
      4.  go to out
    """

  with_dungeon(dungeon, () => { expect run_command("dungeon --target 0") == from_both(plan) })
}

test "--visit-all requires the rooms before the goal, and adds no marks" {
  dungeon = """
    visit hall
    visit east
    visit east
    start hall
    goal out
    door hall out
    door out garden
    door hall west
    door hall east
    door west tower red
    pin red east
    """

  plan = """
    Backtracking: 5 of 9 steps, 1 under the target of 6

    Keys:
      red  in east  (pinned)

    Walkthrough:
          start in hall (required)
      1.  go to west
      2.  back to hall
      3.  go to east (required), take the red key
      4.  back to hall
      5.  back to west
      6.  unlock the red door, go to tower
      7.  back to west
      8.  back to hall
      9.  go to out
    """

  with_dungeon(dungeon, () => {
    expect run_command("dungeon --target 6 --visit-all") == from_both(plan)
  })
}

test "--visit-all can leave too few chests" {
  dungeon =
    "start hall\ngoal out\ndoor hall out gold\ndoor hall shrine red\nchest hall\nchest out\n"
  with_dungeon(dungeon, () => {
    expect run_command("dungeon --target 0").exit_code == 0
    expect run_command("dungeon --target 0 --visit-all") == refused(chests_too_late)
  })
}

test "a required room that no placement can open exits with 1, and is named" {
  (lines, reason) = each(
    ("door out garden\nvisit garden\n", "the required room garden is beyond the goal"),
    (
      "door hall shrine red\npin red out\nvisit shrine\n",
      "the pinned keys cut off the required room shrine, even for a player who has all the others",
    ),
  )

  with_dungeon("start hall\ngoal out\ndoor hall out\n{lines}", () => {
    expect run_command("dungeon --target 0 {each("", "--max-tests 1")}") == refused(reason)
  })
}

test "an old placement that cuts off rooms is shown, and needn't be matched" {
  with_dungeon("visit crypt\nvisit hall\n{locked_shrine}door shrine crypt\n", () => {
    expect run_command("dungeon --target 0 --seed 2").stdout.starts_with("""
      == Old method: shuffle until solvable ==
      Tests: 1
      Its placement cuts off required rooms: shrine, crypt

      Keys:
        red  in shrine  (out of reach)

      == New method: place backward, then exchange ==
      """)
  })
}

test "an old placement that cuts off a room is never the result" {
  with_dungeon(locked_shrine, () => {
    expect run_command("dungeon --target 0 --seed 2 --max-tests {each(1..=3)}") == out_of_tests()
    expect run_command("dungeon --target 0 --seed 2 --max-tests 4").stdout
      .contains("(4 to place, 0 to exchange)\nBacktracking: 1 of 3 steps, 1 over the target of 0\n")
  })
}
