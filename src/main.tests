// These tests run the real main on a simulated machine.
import server/scenarios { CommandResult, run_command }
import ./dungeon { RoomId }
import ./model
import ./old_module { OldDungeon }
import ./playtest
import ./samples

// Runs a test's commands on a machine that has this text in a file named dungeon.
fn with_dungeon(text: Str, scene: fn()) {
  scenarios.run(main, autostart: false, files: [("dungeon", text)], scene)
}

fn failure(exit_code: u8, message: Str) -> CommandResult {
  CommandResult { exit_code, stderr: "keys: {message}\n" }
}

fn out_of_tests() -> CommandResult {
  cause = "neither method found a placement within the limit on tests"
  advice = "Look for too few chests before the locked doors, and try a higher --max-tests"
  failure(3, "{cause}, and the dungeon may be impossible. {advice}")
}

// What's printed if both methods find this plan at once. With no loose keys, placing takes 3 tests.
fn from_both(plan: Str, placing: Int = 3) -> CommandResult {
  stdout = "== Old method: shuffle until solvable ==\nTests: 1\n{plan}\n\n"
    + "== New method: place backward, then exchange ==\n"
    + "Tests: {placing} ({placing} to place, 0 to exchange)\n{plan}\n"
  CommandResult { exit_code: 0, stdout }
}

test "a file that's missing or has a mistake exits with 2" with scenarios {
  with_dungeon("start", () => {
    expect run_command("dungeon -t 0") == failure(2, "line 1: expected start ROOM")
    expect run_command("x -t 0") == failure(2, "\"x\": no such file or folder")
  })
}

test "a # in a name exits with 2, and prints no results" with scenarios {
  (doors, line, word) = each(
    ("door hall cell#1 red\ndoor hall cell#2 blue\ndoor hall out gold\n", 3, "cell#1"),
    ("door hall out red#1\ndoor hall cell red#2\n", 3, "red#1"),
    ("door hall cell\ndoor hall out gold# the way out\n", 4, "gold#"),
  )

  with_dungeon("start hall\ngoal out\n{doors}", () => {
    rule = "a name can't hold #, and a comment needs a space before it"
    expect run_command("dungeon --target {each(0..=2)}")
      == failure(2, "line {line}: {word} has a # in it, but {rule}")
  })
}

test "a word with a # can't send a control character to the terminal" with scenarios {
  with_dungeon("start a#\x1b[2J", () => {
    expect run_command("dungeon -t 0").stderr.starts_with("keys: line 1: a#\\x1b[2J has a # in it")
  })
}

test "a # where a word could begin is a comment" with scenarios {
  dungeon = each(
    "#cell#1 is the only cell\nstart hall #1\ngoal out\t# see map#2\n  ## doors\n"
      + "door hall cell #red\ndoor hall out gold #\npin gold cell\n",
    "\u{feff}# saved with a byte order mark\nstart hall\u{a0}# after a no-break space\n"
      + "goal out \u{200b}# after an invisible mark\n"
      + "door hall cell\ndoor hall out gold\npin gold cell\n",
  )

  plan = """
    Backtracking: 1 of 3 steps, on target

    Keys:
      gold  in cell  (pinned)

    Walkthrough:
          start in hall
      1.  go to cell, take the gold key
      2.  back to hall
      3.  unlock the gold door, go to out
    """

  with_dungeon(dungeon, () => { expect run_command("dungeon --target 1") == from_both(plan) })
}

const england = "\u{1f3f4}\u{e0067}\u{e0062}\u{e0065}\u{e006e}\u{e0067}\u{e007f}"
const scotland = "\u{1f3f4}\u{e0067}\u{e0062}\u{e0073}\u{e0063}\u{e0074}\u{e007f}"
const two_flags = "start a\ngoal c\ndoor a b {england}\ndoor b c {scotland}\n"

test "the flags of England and Scotland are two keys" with scenarios {
  plan = """
    Backtracking: 0 of 2 steps, on target

    Keys:
      {england}  in a  (pinned)
      {scotland}  in b  (pinned)

    Walkthrough:
          start in a, take the {england} key
      1.  unlock the {england} door, go to b, take the {scotland} key
      2.  unlock the {scotland} door, go to c
    """

  with_dungeon("{two_flags}pin {england} a\npin {scotland} b\n", () => {
    expect run_command("dungeon --target 0") == from_both(plan)
  })
}

test "two flags can't share a chest" with scenarios {
  with_dungeon("{two_flags}chest a\n", () => {
    expect run_command("dungeon --target 0")
      == failure(1, "no placement can finish this dungeon: it has more keys than chests")
  })
}

test "two flags are two rooms, and a tag after anything else counts for nothing" with scenarios {
  dungeon = """
    start {england}
    goal out
    door {england} {scotland} red
    door {scotland}\u{200b} out red\u{e0067}
    pin red {england}
    """

  plan = """
    Backtracking: 0 of 2 steps, on target

    Keys:
      red  in {england}  (pinned)

    Walkthrough:
          start in {england}, take the red key
      1.  unlock the red door, go to {scotland}
      2.  unlock the red door, go to out
    """

  with_dungeon(dungeon, () => { expect run_command("dungeon --target 0") == from_both(plan) })
}

test "a wrong option exits with 2" with scenarios {
  with_dungeon(samples.castle, () => {
    for options in ["", "-t -1", "-t 1 --max-tests 0", "-t 1 --seed 4294967296"] {
      outcome = run_command("dungeon {options}")
      expect outcome.exit_code == 2 and outcome.stdout == ""
    }
  })
}

test "an impossible dungeon exits with 1" with scenarios {
  with_dungeon(samples.corridor(1) + "chest r1", () => {
    reason = "too few of its chests come before the locked doors"
    expect run_command("dungeon -t 0")
      == failure(1, "no placement can finish this dungeon: {reason}")
  })
}

test "a required room is visited though that misses the target" with scenarios {
  dungeon = """
    start hall
    goal out
    door hall out
    door hall cell
    door hall shrine red
    door hall attic
    door shrine vault gold
    pin red cell
    pin gold shrine
    visit shrine
    """

  plan = """
    Backtracking: 2 of 5 steps, 2 over the target of 0

    Keys:
      red   in cell    (pinned)
      gold  in shrine  (pinned)

    Walkthrough:
          start in hall
      1.  go to cell, take the red key
      2.  back to hall
      3.  unlock the red door, go to shrine (required), take the gold key
      4.  back to hall
      5.  go to out
    """

  with_dungeon(dungeon, () => { expect run_command("dungeon --target 0") == from_both(plan) })
}

test "the player goes round a shut goal" with scenarios {
  dungeon = """
    start hall
    goal out
    door hall out
    door out shrine
    door hall east
    door east bridge
    door bridge shrine
    visit shrine
    """

  plan = """
    Backtracking: 0 of 4 steps, on target

    Keys:
      none

    Walkthrough:
          start in hall
      1.  go to east
      2.  go to bridge
      3.  go to shrine (required)
      4.  go to out
    """

  with_dungeon(dungeon, () => { expect run_command("dungeon --target 0") == from_both(plan) })
}

test "--visit-all requires the rooms before the goal, and adds no marks" with scenarios {
  dungeon = """
    visit hall
    visit east
    visit east
    start hall
    goal out
    door hall out
    door out garden
    door hall west
    door hall east
    door west tower red
    pin red east
    """

  plan = """
    Backtracking: 5 of 9 steps, 1 under the target of 6

    Keys:
      red  in east  (pinned)

    Walkthrough:
          start in hall (required)
      1.  go to west
      2.  back to hall
      3.  go to east (required), take the red key
      4.  back to hall
      5.  back to west
      6.  unlock the red door, go to tower
      7.  back to west
      8.  back to hall
      9.  go to out
    """

  with_dungeon(dungeon, () => {
    expect run_command("dungeon --target 6 --visit-all") == from_both(plan)
  })
}

test "--visit-all can leave too few chests" with scenarios {
  dungeon =
    "start hall\ngoal out\ndoor hall out gold\ndoor hall shrine red\nchest hall\nchest out\n"
  with_dungeon(dungeon, () => {
    reason = "too few of its chests come before the locked doors"
    expect run_command("dungeon --target 0").exit_code == 0
    expect run_command("dungeon --target 0 --visit-all")
      == failure(1, "no placement can finish this dungeon: {reason}")
  })
}

test "a required room that no placement can open exits with 1, and is named" with scenarios {
  (lines, reason) = each(
    ("door out garden\nvisit garden\n", "the required room garden is beyond the goal"),
    (
      "door hall shrine red\npin red out\nvisit shrine\n",
      "the pinned keys cut off the required room shrine, even for a player who has all the others",
    ),
  )

  with_dungeon("start hall\ngoal out\ndoor hall out\n{lines}", () => {
    expect run_command("dungeon --target 0 {each("", "--max-tests 1")}")
      == failure(1, "no placement can finish this dungeon: {reason}")
  })
}

// With seed 2, the old shuffle puts the red key in the shrine.
const locked_shrine = "start hall\ngoal out\ndoor hall out\ndoor hall shrine red\nchest hall\nchest shrine\nvisit shrine\n"

test "an old placement that cuts off rooms is shown, and needn't be matched" with scenarios {
  with_dungeon("visit crypt\nvisit hall\n{locked_shrine}door shrine crypt\n", () => {
    expect run_command("dungeon --target 0 --seed 2").stdout.starts_with("""
      == Old method: shuffle until solvable ==
      Tests: 1
      Its placement cuts off required rooms: shrine, crypt

      Keys:
        red  in shrine  (out of reach)

      == New method: place backward, then exchange ==
      """)
  })
}

test "an old placement that cuts off a room is never the result" with scenarios {
  with_dungeon(locked_shrine, () => {
    expect run_command("dungeon --target 0 --seed 2 --max-tests {each(1..=3)}") == out_of_tests()
    expect run_command("dungeon --target 0 --seed 2 --max-tests 4").stdout
      .contains("(4 to place, 0 to exchange)\nBacktracking: 1 of 3 steps, 1 over the target of 0\n")
  })
}

const garden_beyond = "start hall\ngoal out\ndoor hall out\ndoor out garden\n"

// The plan for a player who walks straight out, with these keys listed.
fn straight_out(keys: Str, taken: Str = "") -> Text {
  "Backtracking: 0 of 1 step, on target\n\nKeys:\n{keys}\n\n"
    + "Walkthrough:\n      start in hall\n  1.  go to out{taken}"
}

test "a key beyond the goal is out of reach" with scenarios {
  with_dungeon("{garden_beyond}door hall vault red\n", () => {
    outcome = run_command("dungeon --target 0 --empty-start")
    expect outcome.exit_code == 0 and outcome.stdout.count("  (out of reach)\n") == 2
  })
}

test "both methods mark a key beyond the goal, with no extra test" with scenarios {
  with_dungeon("{garden_beyond}door hall vault red\nchest garden\n", () => {
    expect run_command("dungeon --target 0")
      == from_both(straight_out("  red  in garden  (out of reach)"), placing: 4)
  })
}

test "a key in the goal's room has no mark, but opens nothing" with scenarios {
  doors = "door hall out\ndoor hall vault gold\ndoor vault tomb blue\n"
  keys = "  gold  in out    (pinned)\n  blue  in vault  (pinned)  (out of reach)"
  with_dungeon("start hall\ngoal out\n{doors}pin gold out\npin blue vault\n", () => {
    expect run_command("dungeon --target 0") == from_both(straight_out(keys, ", take the gold key"))
  })
}

test "a way round the goal keeps a key in reach" with scenarios {
  lines = "door hall lane\ndoor lane garden\ndoor hall vault red\npin red garden\n"
  with_dungeon(garden_beyond + lines, () => {
    expect run_command("dungeon --target 0")
      == from_both(straight_out("  red  in garden  (pinned)"))
  })
}

test "a way round the goal doesn't help the key that it needs" with scenarios {
  plan = """
    Backtracking: 1 of 3 steps, 1 over the target of 0

    Keys:
      red  in garden  (pinned)  (out of reach)

    Walkthrough:
          start in hall
      1.  go to shrine (required)
      2.  back to hall
      3.  go to out
    """

  lines = "door hall garden red\ndoor hall shrine\npin red garden\nvisit shrine\n"
  with_dungeon(garden_beyond + lines, () => {
    expect run_command("dungeon --target 0") == from_both(plan)
  })
}

test "exchanging brings a key back from beyond the goal" with scenarios {
  with_dungeon("{garden_beyond}door hall vault red\n", () => {
    outcome = run_command("dungeon --target 0 --seed {each(1..=5)}")
    expect playtest.sections(outcome.stdout).1.contains("  red  in hall\n")
  })
}

const gate_and_shed = "start gate\ngoal throne\ndoor gate shed\ndoor gate throne red\n"

test "--empty-start moves the key from the player's feet, though that misses the target"
    with scenarios {
  in_shed = """
    Backtracking: 1 of 3 steps, 1 over the target of 0

    Keys:
      red  in shed

    Walkthrough:
          start in gate
      1.  go to shed, take the red key
      2.  back to gate
      3.  unlock the red door, go to throne
    """

  in_gate = """
    == New method: place backward, then exchange ==
    Tests: 5 (4 to place, 1 to exchange)
    Backtracking: 0 of 1 step, on target

    Keys:
      red  in gate

    Walkthrough:
          start in gate, take the red key
      1.  unlock the red door, go to throne
    """

  with_dungeon(gate_and_shed, () => {
    expect run_command("dungeon --target 0 --seed 2 --empty-start")
      == from_both(in_shed, placing: 4)

    stdout = "== Old method: shuffle until solvable ==\nTests: 1\n{in_shed}\n\n{in_gate}\n"
    expect run_command("dungeon --target 0 --seed 2") == CommandResult { exit_code: 0, stdout }
  })
}

test "--empty-start passes over every chest line for the start" with scenarios {
  dungeon = """
    start gate
    goal throne
    door gate yard
    door yard shed
    door gate tower red
    door tower throne gold
    chest gate
    chest gate
    chest shed
    chest tower
    """

  plan = """
    Backtracking: 2 of 6 steps, on target

    Keys:
      red   in shed
      gold  in tower

    Walkthrough:
          start in gate
      1.  go to yard
      2.  go to shed, take the red key
      3.  back to yard
      4.  back to gate
      5.  unlock the red door, go to tower, take the gold key
      6.  unlock the gold door, go to throne
    """

  with_dungeon(dungeon, () => {
    expect run_command("dungeon --target 2 --seed 6 --empty-start") == from_both(plan, placing: 5)
  })
}

test "--empty-start works with pins and required rooms" with scenarios {
  dungeon = """
    start gate
    goal throne
    door gate shed
    door gate crypt red
    door gate throne gold
    pin gold crypt
    chest gate
    chest shed
    visit gate
    visit crypt
    """

  plan = """
    Backtracking: 2 of 5 steps, 2 over the target of 0

    Keys:
      red   in shed
      gold  in crypt  (pinned)

    Walkthrough:
          start in gate (required)
      1.  go to shed, take the red key
      2.  back to gate
      3.  unlock the red door, go to crypt (required), take the gold key
      4.  back to gate
      5.  unlock the gold door, go to throne
    """

  with_dungeon(dungeon, () => {
    expect run_command("dungeon --target 0 --seed 2 --empty-start") == from_both(plan, placing: 4)
  })
}

test "--empty-start accepts a start that has no chest" with scenarios {
  dungeon = """
    start gate
    goal throne
    door gate hall
    door hall throne red
    chest hall
    """

  plan = """
    Backtracking: 0 of 2 steps, on target

    Keys:
      red  in hall

    Walkthrough:
          start in gate
      1.  go to hall, take the red key
      2.  unlock the red door, go to throne
    """

  with_dungeon(dungeon, () => {
    expect run_command("dungeon --target 0 --seed 1 --empty-start") == from_both(plan, placing: 4)
  })
}

// With seed 1 and no option, the old shuffle meets the target by putting the key in the gate.
test "--empty-start keeps the old shuffle out of the start, so the result can build on it"
    with scenarios {
  with_dungeon(gate_and_shed, () => {
    options = "--target 0 --seed 1 --max-tests {each(1, 10_000)}"
    expect run_command("dungeon {options}").stdout.count("red  in gate") == 2
    expect run_command("dungeon {options} --empty-start").stdout.count("red  in shed") == 2
  })
}

test "--empty-start prints what a file with no chest in the start does" (seed: u32) with scenarios {
  doors = samples.winding_text(seed, 15)
  var chests = ""
  for room in 1..14 { chests.add("chest r{room}\n") }
  drawing = each(doors, "{doors}chest r0\n{chests}chest r0\n")
  options = "--target 3 --seed {seed} --max-tests {each(5, 100)}"
  scenarios.run(
    main,
    autostart: false,
    files: [("drawn", drawing), ("listed", doors + chests)],
    () => {
      listed = run_command("listed {options}")
      expect run_command("drawn {options} --empty-start")
        == if listed.exit_code == 0 { listed } else { with_empty_start(listed) }
    },
  )
}

// The same failure, as it's worded with --empty-start.
fn with_empty_start(plain: CommandResult) -> CommandResult {
  advice = "With --empty-start, the start room can't hold a key, and its chests don't count"
  CommandResult { ..plain, stderr: "{plain.stderr.trim_end()}. {advice}\n" }
}

test "a dungeon that needs a key in the start exits with 1, and names --empty-start"
    with scenarios {
  (lines, reason) = each(
    (
      "door gate hall red\ndoor hall throne\n",
      "too few of its chests come before the locked doors",
    ),
    ("door gate hall\ndoor hall throne red\nchest gate\n", "it has more keys than chests"),
    (
      "door gate hall\ndoor hall throne red\npin red gate\n",
      "the red key is pinned in the start room",
    ),
  )

  with_dungeon("start gate\ngoal throne\n{lines}", () => {
    expect run_command("dungeon --target 0").exit_code == 0
    expect run_command("dungeon --target 0 --empty-start")
      == with_empty_start(failure(1, "no placement can finish this dungeon: {reason}"))
  })
}

test "running out of tests names --empty-start, but a mistake doesn't" with scenarios {
  doors = "door gate shed\ndoor gate hall red\ndoor hall tower blue\ndoor tower throne gold\n"
  with_dungeon("start gate\ngoal throne\n{doors}", () => {
    expect run_command("dungeon --target 0 --seed 3 --max-tests 1 --empty-start")
      == with_empty_start(out_of_tests())
    expect run_command("x -t 0 --empty-start") == failure(2, "\"x\": no such file or folder")
  })
}

test "--help explains --empty-start" with scenarios {
  with_dungeon("", () => {
    expect run_command("--help").stdout.contains("--empty-start       put no key in the start room")
  })
}

test "a visit to the goal exits with 2" with scenarios {
  with_dungeon("start hall\ngoal out\ndoor hall out\nvisit out\n", () => {
    expect run_command("dungeon --target 0")
      == failure(2, "line 4: out is the goal, so it can't be visited before the goal")
  })
}

test "running out of tests exits with 3, unless only the old method did" with scenarios {
  with_dungeon(samples.corridor(20), () => {
    expect run_command("dungeon -t 0 --max-tests 22") == out_of_tests()

    outcome = run_command("dungeon -t 0 --max-tests 23")
    expect outcome.exit_code == 0 and outcome.stdout.starts_with("""
      == Old method: shuffle until solvable ==
      Tests: 23
      None of its shuffles could be finished.

      == New method: place backward, then exchange ==
      Tests: 23 (23 to place, 0 to exchange)
      Backtracking: 0 of 20 steps, on target
      """)
  })
}

// It can't be finished, since only one chest comes before the second lock.
const two_locks =
  "start hall\ngoal out\ndoor hall mid red\ndoor mid out blue\nchest hall\nchest out\n"

test "an impossible dungeon exits with 3 if the tests run out first" with scenarios {
  with_dungeon(two_locks, () => {
    expect run_command("dungeon --target 0 --max-tests 1") == out_of_tests()

    reason = "too few of its chests come before the locked doors"
    expect run_command("dungeon --target 0")
      == failure(1, "no placement can finish this dungeon: {reason}")
  })
}

test "side rooms that use up the default limit get the same advice" with scenarios {
  var text = Text(two_locks)
  for side in 0..14 { text.add("door hall side{side} k{side}\nchest side{side}\n") }
  with_dungeon(text, () => { expect run_command("dungeon --target 0") == out_of_tests() })
}

test "a corridor with closets meets a target of 0" with scenarios {
  locks = each(10, 20)
  with_dungeon(samples.closeted_corridor(locks), () => {
    expect run_command("dungeon --target 0").stdout
      .contains(" to exchange)\nBacktracking: 0 of {locks} steps, on target\n")
  })
}

test "twenty cells and a vault with a pinned key don't use up the tests" with scenarios {
  drawing = samples.guarded_vault()
  with_dungeon(drawing, () => {
    outcome = run_command("dungeon --target 10 --empty-start")
    expect outcome.exit_code == 0
    (_, new_text) = playtest.sections(outcome.stdout)
    expect not playtest.check_section(drawing, new_text).key_rooms.values().has("gate")
  })
}

test "a result that builds on the old placement says so" with scenarios {
  with_dungeon(samples.castle, () => {
    expect run_command("dungeon -t 4 --max-tests 7").stdout.contains("carried on from that one")
    expect not run_command("dungeon -t 4").stdout.contains("carried on")
  })
}

test "a seed repeats its results, and another gives others" with scenarios {
  with_dungeon(samples.castle, () => {
    first = run_command("dungeon -t 8 --seed 7")
    expect first.exit_code == 0 and first == run_command("dungeon -t 8 --seed 7")
    expect first != run_command("dungeon -t 8 --seed 8")
  })
}

test "what's printed keeps every rule" (seed: u32, amount: u8) with scenarios {
  plain = samples.small_text(seed)
  (drawing, flag) =
    each((plain, ""), (samples.with_visits(plain, seed), ""), (plain, "--visit-all"))
  start_flag = each("", "--empty-start")
  var dungeon = samples.parsed(drawing)
  if flag != "" { dungeon.require_all() }
  solutions = model.solutions(dungeon).filter(
    chests => start_flag == "" or chests.all(chest => dungeon.chests[chest] != dungeon.start)
  )
  target = Int(amount % 8)
  with_dungeon(drawing, () => {
    outcome = run_command("dungeon --target {target} --seed {seed} {flag} {start_flag}")
    if solutions.is_empty() {
      expect outcome.exit_code == 1 and outcome.stdout == ""
      expect outcome.stderr.contains("--empty-start") == (start_flag != "")
      return
    }

    expect outcome.exit_code == 0
    (old_text, new_text) = playtest.sections(outcome.stdout)
    reading = playtest.check_section(drawing, new_text)
    for room in dungeon.required {
      expect room == dungeon.start or reading.entered.has(dungeon.rooms[room])
    }

    if start_flag != "" {
      expect not reading.key_rooms.values().has(dungeon.rooms[dungeon.start])
    }

    new_miss = (reading.backtracking - target).abs()
    if old_text.contains("cuts off") {
      key_rooms = playtest.check_keys(drawing, old_text)
      accessible = model.accessible(
        dungeon,
        dungeon.keys.map(key => dungeon.rooms.find(key_rooms[key.name]).map(at => RoomId(at))),
      )

      missed = dungeon.required.filter(room => not accessible.has(room))
      expect old_text.contains("rooms: {missed.map(room => dungeon.rooms[room]).join(", ")}\n\n")
    } else if not old_text.contains("None of its shuffles") {
      expect new_miss <= (playtest.check_section(drawing, old_text).backtracking - target).abs()
    }
  })
}

// The numbers in each "Tests:" line. The old method's comes first.
fn printed_counts(options: Str) -> List<Int> {
  lines = run_command("dungeon {options}").stdout.lines().filter(line => line.starts_with("Tests:"))
  lines.join(" ").words().filter_map(word => word.trim_prefix("(").to_int())
}

test "the old method's printed count is the lowest limit that it succeeds with" with scenarios {
  with_dungeon(samples.corridor(4), () => {
    options = "-t 0 --seed {each(1..6)}"
    needed = printed_counts(options)[0]
    expect run_command("dungeon {options} --max-tests {needed}").stdout
      .contains("solvable ==\nTests: {needed}\nBacktracking")

    // With fewer than seven tests, the new method can't place the keys either.
    one_short = run_command("dungeon {options} --max-tests {needed - 1}")
    if needed - 1 < 7 {
      expect one_short.exit_code == 3
    } else {
      expect one_short.stdout.contains("Tests: {needed - 1}\nNone of its shuffles")
    }
  })
}

test "the new method's printed counts are its calls of the C tester" with scenarios {
  with_dungeon(samples.castle, () => {
    limit = each(3, 7, 20, 500)
    [_, total, placing, exchanging] =
      printed_counts("-t {each(0, 9, 99)} --max-tests {limit}") else panic("a count is missing")

    // Placing the castle's four loose keys takes seven tests.
    expect total == OldDungeon.test.calls.size and total <= limit
    expect placing == min(limit, 7) and exchanging == total - placing
  })
}

test "a reader that goes away ends the tool with 141" with scenarios {
  with_dungeon(samples.castle, () => {
    process = scenarios.start_command("dungeon -t 8")
    process.close_output()
    expect process.wait_for_exit(1m) == 141
  })
}
