// The counts of tests, and what happens when they run out.
import server/scenarios { run_command }
import ../main { chests_too_late, from_both, out_of_tests, printed, refused, with_dungeon }
import ../old_module { OldDungeon }
import ../samples

with scenarios

// It can't be finished, since only one chest comes before the second lock.
const two_locks =
  "start hall\ngoal out\ndoor hall mid red\ndoor mid out blue\nchest hall\nchest out\n"

// The numbers in each "Tests:" line. The old method's comes first.
fn printed_counts(options: Str) -> List<Int> {
  lines = run_command("dungeon {options}").stdout.lines().filter(line => line.starts_with("Tests:"))
  lines.join(" ").words().filter_map(word => word.trim_prefix("(").to_int())
}

test "the old method's printed count is the lowest limit that it succeeds with" {
  with_dungeon(samples.corridor(4), () => {
    options = "-t 0 --seed {each(1..6)}"
    needed = printed_counts(options)[0]
    expect run_command("dungeon {options} --max-tests {needed}").stdout
      .contains("solvable ==\nTests: {needed}\nBacktracking")

    // With fewer than seven tests, the new method can't place the keys either.
    one_short = run_command("dungeon {options} --max-tests {needed - 1}")
    if needed - 1 < 7 {
      expect one_short.exit_code == 3
    } else {
      expect one_short.stdout.contains("Tests: {needed - 1}\nNone of its shuffles")
    }
  })
}

test "the new method's printed counts are its calls of the C tester" {
  with_dungeon(samples.castle, () => {
    limit = each(3, 7, 20, 500)
    [_, total, placing, exchanging] =
      printed_counts("-t {each(0, 9, 99)} --max-tests {limit}") else panic("a count is missing")

    // Placing the castle's four loose keys takes seven tests.
    expect total == OldDungeon.test.calls.size and total <= limit
    expect placing == min(limit, 7) and exchanging == total - placing
  })
}

test "running out of tests exits with 3, unless only the old method did" {
  with_dungeon(samples.corridor(20), () => {
    expect run_command("dungeon -t 0 --max-tests 22") == out_of_tests()

    outcome = run_command("dungeon -t 0 --max-tests 23")
    expect outcome.exit_code == 0 and outcome.stdout.starts_with("""
      == Old method: shuffle until solvable ==
      Tests: 23
      None of its shuffles could be finished.

      == New method: place backward, then exchange ==
      Tests: 23 (23 to place, 0 to exchange)
      Backtracking: 0 of 20 steps, on target
      """)
  })
}

test "an impossible dungeon exits with 3 if the tests run out first" {
  with_dungeon(two_locks, () => {
    expect run_command("dungeon --target 0 --max-tests 1") == out_of_tests()

    expect run_command("dungeon --target 0") == refused(chests_too_late)
  })
}

test "side rooms that use up the default limit get the same advice" {
  var text = Text(two_locks)
  for side in 0..14 { text.add("door hall side{side} k{side}\nchest side{side}\n") }
  with_dungeon(text, () => { expect run_command("dungeon --target 0") == out_of_tests() })
}

test "a result that builds on the old placement says so" {
  with_dungeon(samples.castle, () => {
    expect run_command("dungeon -t 4 --max-tests 7").stdout.contains("carried on from that one")
    expect not run_command("dungeon -t 4").stdout.contains("carried on")
  })
}

test "the old placement is taken up if placing runs out of tests, but not for a tie" {
  dungeon =
    "start hall\ngoal out\ndoor hall cell\ndoor hall out\ndoor cell tomb red\npin red cell\n"
  plan = """
    Backtracking: 1 of 3 steps, 1 over the target of 0

    Keys:
      red  in cell  (pinned)

    Walkthrough:
          start in hall
      1.  go to cell, take the red key
      2.  back to hall
      3.  go to out
    """

  with_dungeon(dungeon, () => {
    expect run_command("dungeon --target 0") == from_both(plan)

    notice = "It couldn't match the old placement by itself, so it carried on from that one."
    expect run_command("dungeon --target 0 --max-tests 2")
      == printed("Tests: 1\n{plan}", "Tests: 2 (2 to place, 0 to exchange)\n{notice}\n{plan}")
  })
}

test "placing may use the last test" {
  new_text = """
    Tests: 9 (9 to place, 0 to exchange)
    Backtracking: 0 of 6 steps, on target

    Keys:
      k0  in r0
      k1  in r1
      k2  in r2
      k3  in r3
      k4  in r4
      k5  in r5

    Walkthrough:
          start in r0, take the k0 key
      1.  unlock the k0 door, go to r1, take the k1 key
      2.  unlock the k1 door, go to r2, take the k2 key
      3.  unlock the k2 door, go to r3, take the k3 key
      4.  unlock the k3 door, go to r4, take the k4 key
      5.  unlock the k4 door, go to r5, take the k5 key
      6.  unlock the k5 door, go to r6
    """

  with_dungeon(samples.corridor(6), () => {
    expect run_command("dungeon --target 0 --max-tests 9")
      == printed("Tests: 9\nNone of its shuffles could be finished.", new_text)
  })
}
