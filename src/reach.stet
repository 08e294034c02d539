// Where a player could ever get to, however they play. Only claims use this.
import ./dungeon { Door, Dungeon, KeyId, RoomId, is_among }

// A region says for each room whether it's inside.
pub spec fn is_in(region: [Bool], room: RoomId) -> Bool { region.get(Int(room)) == true }

// A key whose room is none is left out of the dungeon.
pub spec fn opens_from(region: [Bool], key_rooms: [RoomId?], door: Door) -> Bool {
  if door.key is some(key) {
    key_rooms.get(Int(key)) is some(some(room)) and is_in(region, room)
  }
}

pub spec fn has_required(region: [Bool], dungeon: Dungeon) -> Bool {
  every room in dungeon.required { is_in(region, room) }
}

// **The goal's room is shut** to a player who can't get to every required room.
pub spec fn is_shut(region: [Bool], dungeon: Dungeon, door: Door) -> Bool {
  (door.from == dungeon.goal or door.to == dungeon.goal) and not has_required(region, dungeon)
}

pub spec fn has_ending(region: [Bool], dungeon: Dungeon) -> Bool {
  has_required(region, dungeon) and is_in(region, dungeon.goal)
}

// The player starts in this region, and the keys that are in it open no way out.
pub spec fn confines(region: [Bool], dungeon: Dungeon, key_rooms: [RoomId?]) -> Bool {
  is_in(region, dungeon.start) and every door in dungeon.doors.drawn {
    if opens_from(region, key_rooms, door) and not is_shut(region, dungeon, door) {
      is_in(region, door.from) == is_in(region, door.to)
    }
  }
}

// Whether a region has all the rooms that a player could get to, and no others.
pub spec fn is_reach(region: [Bool], dungeon: Dungeon, key_rooms: [RoomId?]) -> Bool {
  confines(region, dungeon, key_rooms) and every other: List<Bool> {
    if confines(other, dungeon, key_rooms) { is_within(region, other) }
  }
}

pub spec fn is_within(inner: [Bool], outer: [Bool]) -> Bool {
  every room: RoomId {
    if is_in(inner, room) { is_in(outer, room) }
  }
}

pub spec fn none_left_out(key_rooms: [RoomId]) -> [RoomId?] {
  claim result.size == key_rooms.size and every key, room in key_rooms { result[key] == room }

  key_rooms.map(room => some(room))
}

// Whether any player could get to a room.
pub spec fn can_enter(dungeon: Dungeon, key_rooms: [RoomId], room: RoomId) -> Bool {
  every region: List<Bool> {
    if confines(region, dungeon, none_left_out(key_rooms)) { is_in(region, room) }
  }
}

// **A dungeon can be finished** if nothing shuts the player away from a required room or the goal.
// `walkthrough.play` is proved to find a walkthrough exactly when this holds.
pub spec fn can_finish(dungeon: Dungeon, key_rooms: [RoomId]) -> Bool {
  every region: List<Bool> {
    if confines(region, dungeon, none_left_out(key_rooms)) { has_ending(region, dungeon) }
  }
}

// The game ends in the goal's room, so nobody leaves it, or uses a key that they took there.
pub spec fn opens_in_time(
  region: [Bool],
  dungeon: Dungeon,
  key_rooms: [RoomId],
  door: Door,
) -> Bool {
  is_in(region, door.from)
    and door.from != dungeon.goal
    and if door.key is some(key) {
      key_rooms.get(Int(key)) is some(room) and is_in(region, room) and room != dungeon.goal
    }
}

// The player starts in this region, and can't leave it before the game ends.
pub spec fn confines_to_the_end(region: [Bool], dungeon: Dungeon, key_rooms: [RoomId]) -> Bool {
  is_in(region, dungeon.start) and every door: Door {
    if is_among(door, dungeon.doors.drawn) and opens_in_time(region, dungeon, key_rooms, door) {
      is_in(region, door.to)
    }
  }
}

// Whether any player could enter a room by the time the game ends. Required rooms only put off the
// ending, so they play no part.
pub spec fn can_enter_in_time(dungeon: Dungeon, key_rooms: [RoomId], room: RoomId) -> Bool {
  every region: List<Bool> {
    if confines_to_the_end(region, dungeon, key_rooms) { is_in(region, room) }
  }
}

// **A key is out of reach exactly if no player can collect it by the time the game ends.**
pub spec fn are_out_of_reach(keys: [KeyId], dungeon: Dungeon, key_rooms: [RoomId]) -> Bool {
  every key, room in key_rooms {
    keys.count(marked => Int(marked) == key) == Int(not can_enter_in_time(dungeon, key_rooms, room))
  }
}
