import random
import ./model
import ./samples

// Gives the rooms that the player enters, and then the backtracking.
fn played(text: Str, key_rooms: [Str]) -> Text {
  dungeon = samples.parsed(text)
  rooms = key_rooms.map(
    name => RoomId(dungeon.rooms.find_where(room => room == name) else panic("no such room"))
  )
  walkthrough = play(dungeon, rooms) else return "stuck"
  entered = walkthrough.steps.map(step => dungeon.rooms[step.to]).join(" ")
  "{entered}: {walkthrough.backtracking}"
}

const fork = "start a\ngoal z\ndoor a b\ndoor b c\ndoor a d\ndoor d z red\n"

test "the player fetches the key and comes back" {
  expect played(fork, ["c"]) == "b c b a d z: 2"
  expect played(fork, ["b"]) == "b a d z: 1"
}

test "a key that's on the way takes no backtracking" {
  expect played(fork, [each("a", "d")]) == "d z: 0"
}

test "a key behind its own door leaves the player stuck" { expect played(fork, ["z"]) == "stuck" }
test "a loop saves the walk back" { expect played("{fork}door c d red", ["c"]) == "b c d z: 0" }

test "a player who starts at the goal takes no steps" {
  expect played("start a\ngoal a\ndoor a b", []) == ": 0"
}

test "of two rooms that are equally near, the one whose door was drawn first wins" {
  expect played("start a\ngoal z\ndoor a b\ndoor a z\ndoor b c red", ["b"]) == "b a z: 1"
  expect played("start a\ngoal z\ndoor a z\ndoor a b\ndoor b c red", ["b"]) == "z: 0"
}

test "the player heads for a required room as for a key" {
  hall = "start a\ngoal z\ndoor a z\ndoor a b\ndoor a c\ndoor c d red\n"
  expect played("{hall}visit a", ["b"]) == "z: 0"
  expect played("{hall}visit b", ["c"]) == "b a z: 1"
  expect played("{hall}visit c", ["b"]) == "b a c a z: 2"
}

test "a shut goal is no short cut, and keeps its key" {
  ring = "start a\ngoal z\ndoor a z\ndoor z d\ndoor a b\ndoor b c\ndoor c d red\nvisit d"
  expect played(ring, ["a"]) == "b c d z: 0"
  expect played(ring, ["z"]) == "stuck"
  expect played("start a\ngoal a\ndoor a b\nvisit b", []) == "stuck"
}

test "the rooms that are cut off are those that a model has no access to" (seed: u32) {
  dungeon = samples.small(seed, has_visits: true)
  var rng = random.stream(seed, 1)
  key_rooms = dungeon.keys.map(_ => RoomId(rng.below(dungeon.rooms.size)))
  accessible = model.accessible(dungeon, key_rooms.map(room => some(room)))
  expect cut_off_rooms(dungeon, key_rooms)
    == dungeon.required.filter(room => not accessible.has(room))
}

test "the player finishes whenever that's possible" (seed: u32) {
  dungeon = samples.small(seed, has_visits: each(false, true))
  var rng = random.stream(seed, 1)
  key_rooms = dungeon.keys.map(_ => RoomId(rng.below(dungeon.rooms.size)))
  expect (play(dungeon, key_rooms) is not none) == model.can_finish(dungeon, key_rooms)
}

test "a room's many doors don't make a far key seem near" {
  hub = "start a\ngoal z\ndoor a hub\ndoor a b\ndoor hub c\ndoor hub d\ndoor hub e\ndoor e z red"
  expect played("{hub}\ndoor b z blue", ["e", "b"]) == "b z: 0"
}

test "the player takes a model's route, door for door" {
  var longest = 0
  for number in 0..500 {
    seed = u32(number)
    var rng = random.stream(seed, 1)
    plain = [samples.small_text(seed), samples.tangled_text(seed)]
    for text in plain + plain.map(drawing => samples.with_visits(drawing, seed)) {
      dungeon = samples.parsed(text)
      key_rooms = dungeon.keys.map(_ => RoomId(rng.below(dungeon.rooms.size)))
      steps = play(dungeon, key_rooms)?.steps
      expect steps == model.walk(dungeon, key_rooms)
      longest = max(longest, steps?.size else 0)
    }
  }

  expect longest > 15  // The samples have walks of many legs.
}

test "the player takes a model's route through a large dungeon" (seed: u32) {
  dungeon = samples.parsed(samples.winding_text(seed, 60))
  var rng = random.stream(seed, 1), key_rooms = List<RoomId>()

  // Each key goes in a room that the earlier keys open, so the walk is a long one.
  for key in 0..dungeon.keys.size {
    so_far = List.filled_by(dungeon.keys.size, at => key_rooms.get(at))
    key_rooms.push(rng.choice(model.accessible(dungeon, so_far).keys()) else panic("the start"))
  }

  walkthrough = play(dungeon, key_rooms) else panic("every key comes before its door")
  expect walkthrough.steps == model.walk(dungeon, key_rooms)
}
