// The rooms and keys that are in *reach* of a player who stops at the goal, since the game ends
// there. That decides which keys are marked. access.stet has the other idea, which carries on past
// the goal. Only claims use either.
import ./access { is_in }
import ./dungeon { Door, Dungeon, KeyId, RoomId, is_among }

// The game ends in the goal's room, so nobody leaves it, or uses a key that they took there.
pub spec fn opens_up_to_goal(
  region: [Bool],
  dungeon: Dungeon,
  key_rooms: [RoomId],
  door: Door,
) -> Bool {
  is_in(region, door.from)
    and door.from != dungeon.goal
    and if door.key is some(key) {
      key_rooms.get(Int(key)) is some(room) and is_in(region, room) and room != dungeon.goal
    }
}

// The player starts in this region, and can't leave it before the game ends.
pub spec fn confines_up_to_goal(region: [Bool], dungeon: Dungeon, key_rooms: [RoomId]) -> Bool {
  is_in(region, dungeon.start) and every door: Door {
    if is_among(door, dungeon.doors.drawn) and opens_up_to_goal(region, dungeon, key_rooms, door) {
      is_in(region, door.to)
    }
  }
}

// Whether any player could enter a room by the time the game ends. Required rooms only put off the
// ending, so they play no part.
pub spec fn can_enter_up_to_goal(dungeon: Dungeon, key_rooms: [RoomId], room: RoomId) -> Bool {
  every region: List<Bool> {
    if confines_up_to_goal(region, dungeon, key_rooms) { is_in(region, room) }
  }
}

// **A key is out of reach exactly if no player can collect it by the time the game ends.**
pub spec fn are_out_of_reach(keys: [KeyId], dungeon: Dungeon, key_rooms: [RoomId]) -> Bool {
  every key, room in key_rooms {
    keys.count(marked => Int(marked) == key)
      == Int(not can_enter_up_to_goal(dungeon, key_rooms, room))
  }
}
