// These tests run the real main on a simulated machine.
import server/scenarios { CommandResult, run_command }

// Runs a test's commands on a machine that has this text in a file named dungeon.
fn with_dungeon(text: Str, scene: fn()) {
  scenarios.run(main, autostart: false, files: [("dungeon", text)], scene)
}

fn failure(exit_code: u8, message: Str) -> CommandResult {
  CommandResult { exit_code, stderr: "keys: {message}\n" }
}

test "a file that's missing or has a mistake exits with 2" with scenarios {
  with_dungeon("start", () => {
    expect run_command("dungeon -t 0") == failure(2, "line 1: expected start ROOM")
    expect run_command("x -t 0") == failure(2, "\"x\": no such file or folder")
  })
}
