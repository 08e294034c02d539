import random
import ./model
import ./samples

// Gives the rooms that the player enters, and then the backtracking.
fn played(text: Str, key_rooms: [Str]) -> Text {
  dungeon = samples.parsed(text)
  rooms = key_rooms.map(
    name => RoomId(dungeon.rooms.find_where(room => room == name) else panic("no such room"))
  )
  walkthrough = play(dungeon, rooms) else return "stuck"
  entered = walkthrough.steps.map(step => dungeon.rooms[step.to]).join(" ")
  "{entered}: {walkthrough.backtracking}"
}

const fork = "start a\ngoal z\ndoor a b\ndoor b c\ndoor a d\ndoor d z red\n"

test "the player fetches the key and comes back" {
  expect played(fork, ["c"]) == "b c b a d z: 2"
  expect played(fork, ["b"]) == "b a d z: 1"
}

test "a key that's on the way takes no backtracking" {
  expect played(fork, [each("a", "d")]) == "d z: 0"
}

test "a key behind its own door leaves the player stuck" { expect played(fork, ["z"]) == "stuck" }
test "a loop saves the walk back" { expect played("{fork}door c d red", ["c"]) == "b c d z: 0" }

test "a player who starts at the goal takes no steps" {
  expect played("start a\ngoal a\ndoor a b", []) == ": 0"
}

test "of two rooms that are equally near, the one whose door was drawn first wins" {
  expect played("start a\ngoal z\ndoor a b\ndoor a z\ndoor b c red", ["b"]) == "b a z: 1"
  expect played("start a\ngoal z\ndoor a z\ndoor a b\ndoor b c red", ["b"]) == "z: 0"
}

test "the player finishes whenever that's possible" (seed: u32) {
  dungeon = samples.small(seed)
  var rng = random.stream(seed, 1)
  key_rooms = dungeon.keys.map(_ => RoomId(rng.below(dungeon.rooms.size)))
  expect (play(dungeon, key_rooms) is not none) == model.can_finish(dungeon, key_rooms)
}
