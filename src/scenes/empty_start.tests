// The --empty-start option.
import server/scenarios { CommandResult, run_command, write_file }
import ../main { chests_too_late, failure, from_both, out_of_tests, printed, refused, with_dungeon }
import ../playtest
import ../samples

with scenarios

const gate_and_shed = "start gate\ngoal throne\ndoor gate shed\ndoor gate throne red\n"

// The same failure, as it's worded with --empty-start.
fn with_empty_start(plain: CommandResult) -> CommandResult {
  advice = "With --empty-start, the start room can't hold a key, and its chests don't count"
  CommandResult { ..plain, stderr: "{plain.stderr.trim_end()}. {advice}\n" }
}

test "--empty-start moves the key from the player's feet, though that misses the target" {
  in_shed = """
    Backtracking: 1 of 3 steps, 1 over the target of 0

    Keys:
      red  in shed

    Walkthrough:
          start in gate
      1.  go to shed, take the red key
      2.  back to gate
      3.  unlock the red door, go to throne
    """

  in_gate = """
    Tests: 5 (4 to place, 1 to exchange)
    Backtracking: 0 of 1 step, on target

    Keys:
      red  in gate

    Walkthrough:
          start in gate, take the red key
      1.  unlock the red door, go to throne
    """

  with_dungeon(gate_and_shed, () => {
    expect run_command("dungeon --target 0 --seed 2 --empty-start")
      == from_both(in_shed, placing: 4)

    expect run_command("dungeon --target 0 --seed 2") == printed("Tests: 1\n{in_shed}", in_gate)
  })
}

test "--empty-start passes over every chest line for the start" {
  dungeon = """
    start gate
    goal throne
    door gate yard
    door yard shed
    door gate tower red
    door tower throne gold
    chest gate
    chest gate
    chest shed
    chest tower
    """

  plan = """
    Backtracking: 2 of 6 steps, on target

    Keys:
      red   in shed
      gold  in tower

    Walkthrough:
          start in gate
      1.  go to yard
      2.  go to shed, take the red key
      3.  back to yard
      4.  back to gate
      5.  unlock the red door, go to tower, take the gold key
      6.  unlock the gold door, go to throne
    """

  with_dungeon(dungeon, () => {
    expect run_command("dungeon --target 2 --seed 6 --empty-start") == from_both(plan, placing: 5)
  })
}

test "--empty-start works with pins and required rooms" {
  dungeon = """
    start gate
    goal throne
    door gate shed
    door gate crypt red
    door gate throne gold
    pin gold crypt
    chest gate
    chest shed
    visit gate
    visit crypt
    """

  plan = """
    Backtracking: 2 of 5 steps, 2 over the target of 0

    Keys:
      red   in shed
      gold  in crypt  (pinned)

    Walkthrough:
          start in gate (required)
      1.  go to shed, take the red key
      2.  back to gate
      3.  unlock the red door, go to crypt (required), take the gold key
      4.  back to gate
      5.  unlock the gold door, go to throne
    """

  with_dungeon(dungeon, () => {
    expect run_command("dungeon --target 0 --seed 2 --empty-start") == from_both(plan, placing: 4)
  })
}

test "--empty-start accepts a start that has no chest" {
  dungeon = """
    start gate
    goal throne
    door gate hall
    door hall throne red
    chest hall
    """

  plan = """
    Backtracking: 0 of 2 steps, on target

    Keys:
      red  in hall

    Walkthrough:
          start in gate
      1.  go to hall, take the red key
      2.  unlock the red door, go to throne
    """

  with_dungeon(dungeon, () => {
    expect run_command("dungeon --target 0 --seed 1 --empty-start") == from_both(plan, placing: 4)
  })
}

// With seed 1 and no option, the old shuffle meets the target by putting the key in the gate.
test "--empty-start keeps the old shuffle out of the start, so the result can build on it" {
  with_dungeon(gate_and_shed, () => {
    options = "--target 0 --seed 1 --max-tests {each(1, 10_000)}"
    expect run_command("dungeon {options}").stdout.count("red  in gate") == 2
    expect run_command("dungeon {options} --empty-start").stdout.count("red  in shed") == 2
  })
}

test "--empty-start prints what a file with no chest in the start does" (seed: u32) {
  doors = samples.winding_text(seed, 15)
  var chests = ""
  for room in 1..14 { chests.add("chest r{room}\n") }
  drawing = each(doors, "{doors}chest r0\n{chests}chest r0\n")
  options = "--target 3 --seed {seed} --max-tests {each(5, 100)}"
  with_dungeon(drawing, () => {
    write_file("listed", doors + chests)
    listed = run_command("listed {options}")
    expect run_command("dungeon {options} --empty-start")
      == if listed.exit_code == 0 { listed } else { with_empty_start(listed) }
  })
}

test "a dungeon that needs a key in the start exits with 1, and names --empty-start" {
  (lines, reason) = each(
    ("door gate hall red\ndoor hall throne\n", chests_too_late),
    ("door gate hall\ndoor hall throne red\nchest gate\n", "it has more keys than chests"),
    (
      "door gate hall\ndoor hall throne red\npin red gate\n",
      "the red key is pinned in the start room",
    ),
  )

  with_dungeon("start gate\ngoal throne\n{lines}", () => {
    expect run_command("dungeon --target 0").exit_code == 0
    expect run_command("dungeon --target 0 --empty-start") == with_empty_start(refused(reason))
  })
}

test "running out of tests names --empty-start, but a mistake doesn't" {
  doors = "door gate shed\ndoor gate hall red\ndoor hall tower blue\ndoor tower throne gold\n"
  with_dungeon("start gate\ngoal throne\n{doors}", () => {
    expect run_command("dungeon --target 0 --seed 3 --max-tests 1 --empty-start")
      == with_empty_start(out_of_tests())
    expect run_command("x -t 0 --empty-start") == failure(2, "\"x\": no such file or folder")
  })
}

test "--help explains --empty-start" {
  with_dungeon("", () => {
    expect run_command("--help").stdout.contains("--empty-start       put no key in the start room")
  })
}

test "twenty cells and a vault with a pinned key don't use up the tests" {
  drawing = samples.guarded_vault()
  with_dungeon(drawing, () => {
    outcome = run_command("dungeon --target 10 --empty-start")
    expect outcome.exit_code == 0
    (_, new_text) = playtest.sections(outcome.stdout)
    expect not playtest.check_section(drawing, new_text).key_rooms.values().has("gate")
  })
}
