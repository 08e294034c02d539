// The rooms that a player has *access* to, if they may carry on past the goal as the C tester does.
// That decides whether a dungeon can be finished. reach.stet has the other idea, which stops at the
// goal. Only claims use either.
import ./dungeon { Door, Dungeon, RoomId }

// A region says for each room whether it's inside.
pub spec fn is_in(region: [Bool], room: RoomId) -> Bool { region.get(Int(room)) == true }

// A key whose room is none is left out of the dungeon.
pub spec fn opens_past_goal(region: [Bool], key_rooms: [RoomId?], door: Door) -> Bool {
  if door.key is some(key) {
    key_rooms.get(Int(key)) is some(some(room)) and is_in(region, room)
  }
}

pub spec fn has_required(region: [Bool], dungeon: Dungeon) -> Bool {
  every room in dungeon.required { is_in(region, room) }
}

// **The goal's room is shut** to a player who can't get to every required room.
pub spec fn is_shut(region: [Bool], dungeon: Dungeon, door: Door) -> Bool {
  (door.from == dungeon.goal or door.to == dungeon.goal) and not has_required(region, dungeon)
}

pub spec fn has_ending(region: [Bool], dungeon: Dungeon) -> Bool {
  has_required(region, dungeon) and is_in(region, dungeon.goal)
}

// The player starts in this region, and the keys that are in it open no way out, even from the
// goal.
pub spec fn confines_past_goal(region: [Bool], dungeon: Dungeon, key_rooms: [RoomId?]) -> Bool {
  is_in(region, dungeon.start) and every door in dungeon.doors.drawn {
    if opens_past_goal(region, key_rooms, door) and not is_shut(region, dungeon, door) {
      is_in(region, door.from) == is_in(region, door.to)
    }
  }
}

// Whether a region has all the rooms that a player has access to, and no others.
pub spec fn is_access_past_goal(region: [Bool], dungeon: Dungeon, key_rooms: [RoomId?]) -> Bool {
  confines_past_goal(region, dungeon, key_rooms) and every other: List<Bool> {
    if confines_past_goal(other, dungeon, key_rooms) { is_within(region, other) }
  }
}

pub spec fn is_within(inner: [Bool], outer: [Bool]) -> Bool {
  every room: RoomId {
    if is_in(inner, room) { is_in(outer, room) }
  }
}

pub spec fn none_left_out(key_rooms: [RoomId]) -> [RoomId?] {
  claim result.size == key_rooms.size and every key, room in key_rooms { result[key] == room }

  key_rooms.map(room => some(room))
}

// Whether any player could get to a room, even by going through the goal's once that's open.
pub spec fn can_enter_past_goal(dungeon: Dungeon, key_rooms: [RoomId], room: RoomId) -> Bool {
  every region: List<Bool> {
    if confines_past_goal(region, dungeon, none_left_out(key_rooms)) { is_in(region, room) }
  }
}

// **A dungeon can be finished** if nothing shuts the player away from a required room or the goal.
// `player.play` is proved to find a walkthrough exactly when this holds.
pub spec fn can_finish(dungeon: Dungeon, key_rooms: [RoomId]) -> Bool {
  every region: List<Bool> {
    if confines_past_goal(region, dungeon, none_left_out(key_rooms)) { has_ending(region, dungeon) }
  }
}
