import ./model
import ./samples

fn all_required(text: Str) -> Text {
  var dungeon = samples.parsed(text)
  dungeon.require_all()
  dungeon.required.map(room => dungeon.rooms[room]).join(" ")
}

test "requiring every room leaves out the goal and what's beyond it, unless a line names that" {
  drawing = "start a\ngoal z\ndoor a z\ndoor z far\ndoor far farther\ndoor a b red\n"
  expect all_required(drawing) == "a b"
  expect all_required("{drawing}door b farther blue") == "a far farther b"
  expect all_required("{drawing}visit far\nvisit b") == "a far b"
  expect all_required("start a\ngoal a\ndoor a b") == ""
}

test "requiring every room agrees with a model" (seed: u32) {
  var dungeon = samples.parsed(each(samples.small_text(seed), samples.tangled_text(seed)))
  beyond = model.beyond_goal(dungeon)
  dungeon.require_all()
  for room: RoomId, _ in dungeon.rooms {
    expect dungeon.required.has(room) == (room != dungeon.goal and not beyond.has(room))
  }
}
