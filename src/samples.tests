// Dungeons for the tests.
import random
import ./dungeon { Dungeon }
import ./dungeon_file

pub const castle: Str = embed "../examples/castle.txt"

// A corridor from r0 to the goal, with a different lock on each door.
pub fn corridor(doors: Size) -> Text {
  var text = "start r0\ngoal r{doors}\n"
  for door in 0..doors { text.add("door r{door} r{door + 1} k{door}\n") }
  text
}

// The same, with a closet off each room but the goal.
pub fn closeted_corridor(doors: Size) -> Text {
  var text = "start r0\ngoal r{doors}\n"
  for n in 0..doors { text.add("door r{n} closet{n}\ndoor r{n} r{n + 1} k{n}\n") }
  text
}

// The same, with more side rooms, and chests that may come a few rooms early. Each key can be left
// on the way to its door, or else in its closet for one step back.
pub fn rambling_corridor(seed: u32, doors: Size) -> Text {
  var rng = random.new(seed), text = closeted_corridor(doors)
  for n in 0..doors {
    text.add("chest r{max(n - rng.below(3), 0)}\nchest closet{n}\n")
    for nook in 0..rng.below(3) {
      from = if rng.chance(0.5) { "r{n}" } else { "closet{n}" }
      text.add("door {from} nook{n}_{nook}\nchest nook{n}_{nook}\n")
    }
  }

  text
}

// With an empty start, the hall's two chests are needed for red and blue. The vault's chest seems
// to repay the ash key, but it takes the oak one too. Each of the twenty cells does repay its key.
pub fn guarded_vault() -> Text {
  var text = "start gate\ngoal throne\ndoor gate hall\ndoor hall stair red\ndoor stair w1 blue\n"
  text.add("chest gate\nchest hall\nchest hall\nchest w1\nchest throne\n")
  for n in 1..=9 { text.add("door w{n} w{n + 1} g{n}\nchest w{n}\n") }
  text.add("door w10 throne\n")
  for n in 1..=20 { text.add("door hall cell{n} c{n}\nchest cell{n}\n") }
  text.add("door hall guardroom oak\ndoor hall chapel ash\ndoor chapel vault jade\n")
  text + "pin jade guardroom\nchest vault\n"
}

// Has up to 8 rooms and 4 keys, so that a model can try every placement. It may have loops, two
// doors between the same rooms, keys for several doors, pins, too few chests, or no solution.
pub fn small_text(seed: u32) -> Text {
  var rng = random.new(seed), keys = Set<Text>()
  rooms = rng.between(2, 8)
  var text = "start r0\ngoal r{if rng.chance(0.8) { rooms - 1 } else { rng.below(rooms) }}\n"
  for door in 1..rooms + rng.below(3) {
    to = if door < rooms { door } else { rng.between(1, rooms - 1) }
    key = if rng.chance(0.6) { "k{rng.below(4)}" } else { "" }
    text.add("door r{rng.below(to)} r{to} {key}\n")
    if key != "" { keys.add(key) }
  }

  for key in keys {
    if rng.chance(0.15) { text.add("pin {key} r{rng.below(rooms)}\n") }
  }

  if rng.chance(0.6) {
    for _ in 0..rng.between(2, 6) { text.add("chest r{rng.below(rooms)}\n") }
  }

  text
}

// Has up to 20 rooms and 9 keys, with many loops, rooms with many doors, and keys for several
// doors. Its doors come in any order, and are drawn either way round.
pub fn tangled_text(seed: u32) -> Text {
  var rng = random.new(seed), doors = List<Text>(), keys = Set<Text>()
  rooms = rng.between(6, 20)
  for door in 1..rooms + rng.below(rooms) {
    to = if door < rooms { door } else { rng.between(1, rooms - 1) }
    from = rng.below(to)
    key = if rng.chance(0.5) { "k{rng.below(9)}" } else { "" }
    ends = if rng.chance(0.5) { "r{from} r{to}" } else { "r{to} r{from}" }
    doors.push("door {ends} {key}\n")
    if key != "" { keys.add(key) }
  }

  rng.shuffle(edit doors)
  var text = "start r0\ngoal r{rooms - 1}\n{doors.join("")}"
  for key in keys {
    if rng.chance(0.15) { text.add("pin {key} r{rng.below(rooms)}\n") }
  }

  text
}

// Some placement finishes this dungeon, but it's hard to find. There's exactly one chest for each
// key. The keys to the goal each have a chest before their door, and the other keys open side rooms
// that would waste those chests. Some keys open several doors, and some are pinned.
pub fn solvable_text(seed: u32, keys: Size) -> Text {
  var rng = random.new(seed), lines = List<Text>(), rooms = 1, side_rooms = 0
  for key in 0..keys {
    if rng.chance(0.4) {
      lines.push("door r{rng.below(rooms)} side{side_rooms} k{key}")
      side_rooms += 1
      continue
    }

    room = rng.between(max(rooms - 3, 0), rooms - 1)
    lines.push(if rng.chance(0.15) { "pin k{key} r{room}" } else { "chest r{room}" })
    for _ in 0..rng.between(1, 2) {
      lines.push("door r{rng.between(max(rooms - 2, 0), rooms - 1)} r{rooms} k{key}")
      rooms += 1
    }
  }

  for _ in 0..side_rooms { lines.push("chest r{rooms - 1}") }
  rng.shuffle(edit lines)
  "start r0\ngoal r{rooms - 1}\n{lines.join("\n")}\n"
}

// Some placement finishes this dungeon, which has one chest for each key. Its rooms branch from a
// hall and from each other. Those up to the goal can be opened in turn, and the rest would waste
// chests. `tangle` is each room's chance of a loop, of a shared key and of a pinned one.
pub fn branching_text(seed: u32, rooms: Size, tangle: F64) -> Text {
  var rng = random.new(seed), lines = List<Text>(), keys = List<Text>()
  goal = rng.between(rooms / 6, rooms - 1)
  chance_of_hall = rng.float()
  for room in 1..rooms {
    from = if rng.chance(chance_of_hall) { 0 } else { rng.between(max(room - 3, 0), room - 1) }
    if rng.chance(tangle) {
      lines.push("door r{rng.below(room)} r{room} x{room}\nchest r{goal}")
    }

    if rng.chance(tangle) and rng.choice(keys) is some(key) {
      lines.push("door r{from} r{room} {key}")
      continue
    }

    keys.push("k{room}")
    lines.push("door r{from} r{room} k{room}")
    home = if room > goal { goal } else if rng.chance(0.5) { room - 1 } else { rng.below(room) }
    lines.push(if rng.chance(tangle) { "pin k{room} r{home}" } else { "chest r{home}" })
  }

  rng.shuffle(edit lines)
  "start r0\ngoal r{goal}\n{lines.join("\n")}\n"
}

// A tangled dungeon with one chest for each loose key. Many of these have no solution.
pub fn scarce_text(seed: u32) -> Text {
  var rng = random.stream(seed, 2), text = tangled_text(seed)
  dungeon = parsed(text)
  for _ in dungeon.loose_keys() { text.add("chest r{rng.below(dungeon.rooms.size)}\n") }
  text
}

// A winding dungeon with a few loops. About every third room is behind a lock of its own.
pub fn winding_text(seed: u32, rooms: Size) -> Text {
  var rng = random.new(seed), text = "start r0\ngoal r{rooms - 1}\n"
  for room in 1..rooms {
    key = if rng.chance(0.35) { "k{room}" } else { "" }
    text.add("door r{rng.between(max(room - 5, 0), room - 1)} r{room} {key}\n")
    if rng.chance(0.1) { text.add("door r{rng.below(room)} r{room} k{room}\n") }
  }

  text
}

// Adds a visit line for up to three rooms. They may be the start, repeated or beyond the goal.
pub fn with_visits(text: Str, seed: u32) -> Text {
  var rng = random.stream(seed, 3), longer = Text(text)
  dungeon = parsed(text)
  rooms = dungeon.rooms.filter(room => room != dungeon.rooms[dungeon.goal])
  for _ in 0..rng.between(1, 3) { longer.add("visit {rooms[rng.below(rooms.size)]}\n") }
  longer
}

pub fn with_visits_if(has_visits: Bool, text: Str, seed: u32) -> Text {
  if has_visits { with_visits(text, seed) } else { text }
}

// Requires some of the rooms that are numbered below the goal. A branching dungeon can still be
// finished then.
pub fn with_early_visits(text: Str, seed: u32, chance: F64) -> Text {
  var rng = random.stream(seed, 3), longer = Text(text)
  dungeon = parsed(text)
  goal = dungeon.rooms[dungeon.goal].trim_prefix("r").to_int() else panic("rooms are numbered")
  for room in 0..goal {
    if rng.chance(chance) { longer.add("visit r{room}\n") }
  }

  longer
}

// Adds cells off these rooms, each with a key and a chest of its own. They can't make a dungeon
// harder to finish, if its chests are listed.
pub fn with_cells(text: Str, seed: u32, rooms: [Text], cells: Size) -> Text {
  var rng = random.stream(seed, 4), longer = Text(text)
  for cell in 0..cells {
    longer.add("door {rooms[rng.below(rooms.size)]} cell{cell} c{cell}\nchest cell{cell}\n")
  }

  longer
}

pub fn in_any_order(text: Str, seed: u32) -> Text {
  var rng = random.stream(seed, 5), lines = text.lines()
  rng.shuffle(edit lines)
  "{lines.join("\n")}\n"
}

pub fn parsed(text: Str) -> Dungeon {
  dungeon_file.parse(text) catch _ { panic("a sample has a mistake") }
}

pub fn small(seed: u32, has_visits: Bool = false) -> Dungeon {
  parsed(with_visits_if(has_visits, small_text(seed), seed))
}

// The name of each chest's room.
pub fn chest_rooms(dungeon: Dungeon) -> Text {
  dungeon.chests.map(room => dungeon.rooms[room]).join(" ")
}
