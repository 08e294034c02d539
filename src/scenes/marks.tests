// Which keys are marked as out of reach.
import server/scenarios { run_command }
import ../main { from_both, with_dungeon }
import ../playtest

with scenarios

const garden_beyond = "start hall\ngoal out\ndoor hall out\ndoor out garden\n"

// The plan for a player who walks straight out, with these keys listed.
fn straight_out(keys: Str, taken: Str = "") -> Text {
  "Backtracking: 0 of 1 step, on target\n\nKeys:\n{keys}\n\n"
    + "Walkthrough:\n      start in hall\n  1.  go to out{taken}"
}

test "a key beyond the goal is out of reach" {
  with_dungeon("{garden_beyond}door hall vault red\n", () => {
    outcome = run_command("dungeon --target 0 --empty-start")
    expect outcome.exit_code == 0 and outcome.stdout.count("  (out of reach)\n") == 2
  })
}

test "both methods mark a key beyond the goal, with no extra test" {
  with_dungeon("{garden_beyond}door hall vault red\nchest garden\n", () => {
    expect run_command("dungeon --target 0")
      == from_both(straight_out("  red  in garden  (out of reach)"), placing: 4)
  })
}

test "a key in the goal's room has no mark, but opens nothing" {
  doors = "door hall out\ndoor hall vault gold\ndoor vault tomb blue\n"
  keys = "  gold  in out    (pinned)\n  blue  in vault  (pinned)  (out of reach)"
  with_dungeon("start hall\ngoal out\n{doors}pin gold out\npin blue vault\n", () => {
    expect run_command("dungeon --target 0") == from_both(straight_out(keys, ", take the gold key"))
  })
}

test "a way round the goal keeps a key in reach" {
  lines = "door hall lane\ndoor lane garden\ndoor hall vault red\npin red garden\n"
  with_dungeon(garden_beyond + lines, () => {
    expect run_command("dungeon --target 0")
      == from_both(straight_out("  red  in garden  (pinned)"))
  })
}

test "a way round the goal doesn't help the key that it needs" {
  plan = """
    Backtracking: 1 of 3 steps, 1 over the target of 0

    Keys:
      red  in garden  (pinned)  (out of reach)

    Walkthrough:
          start in hall
      1.  go to shrine (required)
      2.  back to hall
      3.  go to out
    """

  lines = "door hall garden red\ndoor hall shrine\npin red garden\nvisit shrine\n"
  with_dungeon(garden_beyond + lines, () => {
    expect run_command("dungeon --target 0") == from_both(plan)
  })
}

test "exchanging brings a key back from beyond the goal" {
  with_dungeon("{garden_beyond}door hall vault red\n", () => {
    outcome = run_command("dungeon --target 0 --seed {each(1..=5)}")
    expect playtest.sections(outcome.stdout).1.contains("  red  in hall\n")
  })
}
