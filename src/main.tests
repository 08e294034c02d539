// These tests run the real main on a simulated machine. Those on one topic are in scenes/, and
// share the helpers here.
import server/scenarios { CommandResult, run_command }
import ./dungeon { RoomId }
import ./model
import ./playtest
import ./samples

with scenarios

// Runs a test's commands on a machine that has this text in a file named dungeon.
pub fn with_dungeon(text: Str, scene: fn()) {
  scenarios.run(main, autostart: false, files: [("dungeon", text)], scene)
}

pub fn failure(exit_code: u8, message: Str) -> CommandResult {
  CommandResult { exit_code, stderr: "keys: {message}\n" }
}

pub fn refused(reason: Str) -> CommandResult {
  failure(1, "no placement can finish this dungeon: {reason}")
}

pub const chests_too_late = "too few of its chests come before the locked doors"

pub fn out_of_tests() -> CommandResult {
  cause = "neither method found a placement within the limit on tests"
  advice = "Look for too few chests before the locked doors, and try a higher --max-tests"
  failure(3, "{cause}, and the dungeon may be impossible. {advice}")
}

// What's printed if these are the lines below the two methods' headings.
pub fn printed(old_text: Str, new_text: Str) -> CommandResult {
  stdout = "== Old method: shuffle until solvable ==\n{old_text}\n\n"
    + "== New method: place backward, then exchange ==\n{new_text}\n"
  CommandResult { exit_code: 0, stdout }
}

// What's printed if both methods find this plan at once. With no loose keys, placing takes 3 tests.
pub fn from_both(plan: Str, placing: Int = 3) -> CommandResult {
  printed("Tests: 1\n{plan}", "Tests: {placing} ({placing} to place, 0 to exchange)\n{plan}")
}

const readme: Str = embed "../README.md"
const tower: Str = embed "../examples/tower.txt"

// As Markdown sets off a block of code.
fn as_block(text: Str) -> Text {
  lines = text.lines().map(line => if line.is_empty() { Text("") } else { "    {line}" })
  "\n\n{lines.join("\n")}\n\n"
}

test "README.md's example runs as shown" {
  with_dungeon(tower, () => {
    outcome = run_command("dungeon --target 0")
    expect outcome.exit_code == 0 and readme.contains(as_block(outcome.stdout))
    expect readme.contains(as_block(tower)) and readme.contains("tower.txt --target 0\n")
  })
}

test "a wrong option exits with 2" {
  with_dungeon(samples.castle, () => {
    for options in ["", "-t -1", "-t 1 --max-tests 0", "-t 1 --seed 4294967296"] {
      outcome = run_command("dungeon {options}")
      expect outcome.exit_code == 2 and outcome.stdout == ""
    }
  })
}

test "an impossible dungeon exits with 1" {
  with_dungeon(samples.corridor(1) + "chest r1", () => {
    expect run_command("dungeon -t 0") == refused(chests_too_late)
  })
}

test "pinned keys that block the goal exit with 1" {
  doors = "door hall cell red\ndoor hall out gold\n"
  with_dungeon("start hall\ngoal out\n{doors}pin gold cell\npin red cell\n", () => {
    expect run_command("dungeon --target 0")
      == refused("the pinned keys block the goal, even for a player who has all the others")
  })
}

test "a corridor with closets meets a target of 0" {
  locks = each(10, 20)
  with_dungeon(samples.closeted_corridor(locks), () => {
    expect run_command("dungeon --target 0").stdout
      .contains(" to exchange)\nBacktracking: 0 of {locks} steps, on target\n")
  })
}

test "a seed repeats its results, and another gives others" {
  with_dungeon(samples.castle, () => {
    first = run_command("dungeon -t 8 --seed 7")
    expect first.exit_code == 0 and first == run_command("dungeon -t 8 --seed 7")
    expect first != run_command("dungeon -t 8 --seed 8")
  })
}

test "what's printed keeps every rule" (seed: u32, amount: u8) {
  plain = samples.small_text(seed)
  (drawing, flag) =
    each((plain, ""), (samples.with_visits(plain, seed), ""), (plain, "--visit-all"))
  start_flag = each("", "--empty-start")
  var dungeon = samples.parsed(drawing)
  if flag != "" { dungeon.require_all() }
  solutions = model.solutions(dungeon).filter(
    chests => start_flag == "" or chests.all(chest => dungeon.chests[chest] != dungeon.start)
  )
  target = Int(amount % 8)
  with_dungeon(drawing, () => {
    outcome = run_command("dungeon --target {target} --seed {seed} {flag} {start_flag}")
    if solutions.is_empty() {
      expect outcome.exit_code == 1 and outcome.stdout == ""
      expect outcome.stderr.contains("--empty-start") == (start_flag != "")
      return
    }

    expect outcome.exit_code == 0
    (old_text, new_text) = playtest.sections(outcome.stdout)
    reading = playtest.check_section(drawing, new_text)
    for room in dungeon.required {
      expect room == dungeon.start or reading.entered.has(dungeon.rooms[room])
    }

    if start_flag != "" {
      expect not reading.key_rooms.values().has(dungeon.rooms[dungeon.start])
    }

    new_miss = (reading.backtracking - target).abs()
    if old_text.contains("cuts off") {
      key_rooms = playtest.check_keys(drawing, old_text)
      accessible = model.accessible(
        dungeon,
        dungeon.keys.map(key => dungeon.rooms.find(key_rooms[key.name]).map(at => RoomId(at))),
      )

      missed = dungeon.required.filter(room => not accessible.has(room))
      expect old_text.contains("rooms: {missed.map(room => dungeon.rooms[room]).join(", ")}\n\n")
    } else if not old_text.contains("None of its shuffles") {
      expect new_miss <= (playtest.check_section(drawing, old_text).backtracking - target).abs()
    }
  })
}

test "a reader that goes away ends the tool with 141" {
  with_dungeon(samples.castle, () => {
    process = scenarios.start_command("dungeon -t 8")
    process.close_output()
    expect process.wait_for_exit(1m) == 141
  })
}
