// Which keys are marked as out of reach.
import server/scenarios { run_command }
import ../main { from_both, printed, with_dungeon }
import ../playtest

with scenarios

const garden_beyond = "start hall\ngoal out\ndoor hall out\ndoor out garden\n"

// The plan for a player who walks straight out, with these keys listed.
fn straight_out(keys: Str, taken: Str = "") -> Text {
  "Backtracking: 0 of 1 step, on target\n\nKeys:\n{keys}\n\n"
    + "Walkthrough:\n      start in hall\n  1.  go to out{taken}"
}

test "a key beyond the goal is out of reach" {
  with_dungeon("{garden_beyond}door hall vault red\n", () => {
    outcome = run_command("dungeon --target 0 --empty-start")
    expect outcome.exit_code == 0 and outcome.stdout.count("  (out of reach)\n") == 2
  })
}

test "both methods mark a key beyond the goal, with no extra test" {
  with_dungeon("{garden_beyond}door hall vault red\nchest garden\n", () => {
    expect run_command("dungeon --target 0")
      == from_both(straight_out("  red  in garden  (out of reach)"), placing: 4)
  })
}

test "a key in the goal's room has no mark, but opens nothing" {
  doors = "door hall out\ndoor hall vault gold\ndoor vault tomb blue\n"
  keys = "  gold  in out    (pinned)\n  blue  in vault  (pinned)  (out of reach)"
  with_dungeon("start hall\ngoal out\n{doors}pin gold out\npin blue vault\n", () => {
    expect run_command("dungeon --target 0") == from_both(straight_out(keys, ", take the gold key"))
  })
}

test "a way round the goal keeps a key in reach" {
  lines = "door hall lane\ndoor lane garden\ndoor hall vault red\npin red garden\n"
  with_dungeon(garden_beyond + lines, () => {
    expect run_command("dungeon --target 0")
      == from_both(straight_out("  red  in garden  (pinned)"))
  })
}

test "a way round the goal doesn't help the key that it needs" {
  plan = """
    Backtracking: 1 of 3 steps, 1 over the target of 0

    Keys:
      red  in garden  (pinned)  (out of reach)

    Walkthrough:
          start in hall
      1.  go to shrine (required)
      2.  back to hall
      3.  go to out
    """

  lines = "door hall garden red\ndoor hall shrine\npin red garden\nvisit shrine\n"
  with_dungeon(garden_beyond + lines, () => {
    expect run_command("dungeon --target 0") == from_both(plan)
  })
}

test "exchanging brings a key back from beyond the goal" {
  with_dungeon("{garden_beyond}door hall vault red\n", () => {
    outcome = run_command("dungeon --target 0 --seed {each(1..=5)}")
    expect playtest.sections(outcome.stdout).1.contains("  red  in hall\n")
  })
}

test "a key in the goal's room has no mark, even if an old placement leaves the goal shut" {
  doors = "door hall out\ndoor hall shrine red\n"
  old_text = "Tests: 1\nIts placement cuts off required rooms: shrine\n\nKeys:\n  red  in out"
  new_text = """
    Tests: 4 (4 to place, 0 to exchange)
    Backtracking: 1 of 3 steps, on target

    Keys:
      red  in hall

    Walkthrough:
          start in hall, take the red key
      1.  unlock the red door, go to shrine (required)
      2.  back to hall
      3.  go to out
    """

  with_dungeon("start hall\ngoal out\n{doors}chest hall\nchest out\nvisit shrine\n", () => {
    expect run_command("dungeon --target 1 --seed 2") == printed(old_text, new_text)
  })
}

test "a player who starts in the goal can reach only the keys that are there" {
  plan = """
    Backtracking: 0 of 0 steps, 2 under the target of 2

    Keys:
      red   in hall  (pinned)
      blue  in cell  (pinned)  (out of reach)

    Walkthrough:
        start in hall, take the red key
    """

  doors = "door hall cell red\ndoor cell tomb blue\n"
  with_dungeon("start hall\ngoal hall\n{doors}pin red hall\npin blue cell\n", () => {
    expect run_command("dungeon --target 2") == from_both(plan)
  })
}
