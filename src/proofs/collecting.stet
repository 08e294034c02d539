// The definitions and lemmas behind collecting.stet's claims.
part of collecting

proof fn stays_in_reach(dungeon: Dungeon, key_rooms: [RoomId], steps: [Door]) {
  require is_legal(dungeon, key_rooms, steps)
  claim has_visited(dungeon.start, steps, dungeon.goal)
    == (room_after(dungeon.start, steps) == dungeon.goal)
  claim every region: List<Bool> {
    if confines_up_to_goal(region, dungeon, key_rooms) {
      every step in steps { is_in(region, step.to) }
    }
  }

  if not steps.is_empty() { stays_in_reach(dungeon, key_rooms, steps[..steps.size - 1]) }
}

// A player could enter the rooms that were found, and those that are waiting once they had the key.
spec fn has_no_false_room(
  dungeon: Dungeon,
  key_rooms: [RoomId],
  entered: [Bool],
  open: [RoomId],
  waiting: [List<RoomId>],
) -> Bool {
  every region: List<Bool> {
    if confines_up_to_goal(region, dungeon, key_rooms) {
      is_within(entered, region)
        and (every room in open { is_in(region, room) })
        and every key_room: RoomId {
          if Int(key_room) < waiting.size and is_in(region, key_room) and key_room != dungeon.goal {
            every room in waiting[Int(key_room)] { is_in(region, room) }
          }
        }
    }
  }
}

spec fn is_exit(door: Door, dungeon: Dungeon, entered: [Bool]) -> Bool {
  is_among(door, dungeon.doors.drawn) and is_in(entered, door.from) and door.from != dungeon.goal
}

// The room behind this door has been found, or is waiting for a key that can't be used so far.
spec fn is_noted(
  door: Door,
  dungeon: Dungeon,
  key_rooms: [RoomId],
  entered: [Bool],
  open: [RoomId],
  waiting: [List<RoomId>],
) -> Bool {
  is_in(entered, door.to)
    or open.has(door.to)
    or (door.key is some(key)
      and key_rooms.get(Int(key)) is some(key_room)
      and (key_room == dungeon.goal or not is_in(entered, key_room))
      and Int(key_room) < waiting.size
      and waiting[Int(key_room)].has(door.to))
}
