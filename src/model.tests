// Slow and obvious versions of the rules. They call none of the code that they check.
import ./dungeon { Dungeon, RoomId }

pub fn reachable(dungeon: Dungeon, key_rooms: [RoomId?]) -> Set<RoomId> {
  var reached = Set.of([dungeon.start])
  for _ in dungeon.rooms {
    for door in dungeon.doors.drawn {
      if door.key is some(key) and not (key_rooms[Int(key)] is some(room) and reached.has(room)) {
        continue
      }

      if reached.has(door.from) or reached.has(door.to) { reached.extend([door.from, door.to]) }
    }
  }

  reached
}

pub fn can_finish(dungeon: Dungeon, key_rooms: [RoomId]) -> Bool {
  reachable(dungeon, key_rooms.map(room => some(room))).has(dungeon.goal)
}
