// Slow and obvious versions of the rules. They call none of the code that they check.
import ./dungeon { ChestId, Dungeon, RoomId }

pub fn reachable(dungeon: Dungeon, key_rooms: [RoomId?]) -> Set<RoomId> {
  var reached = Set.of([dungeon.start])
  for _ in dungeon.rooms {
    for door in dungeon.doors.drawn {
      if door.key is some(key) and not (key_rooms[Int(key)] is some(room) and reached.has(room)) {
        continue
      }

      if reached.has(door.from) or reached.has(door.to) { reached.extend([door.from, door.to]) }
    }
  }

  reached
}

pub fn can_finish(dungeon: Dungeon, key_rooms: [RoomId]) -> Bool {
  reachable(dungeon, key_rooms.map(room => some(room))).has(dungeon.goal)
}

// Tries every way to give each key its own chest, and keeps those that can be finished.
pub fn solutions(dungeon: Dungeon) -> List<List<ChestId>> {
  var deals: List<List<ChestId>> = [[]]
  for key in dungeon.keys {
    var longer = List<List<ChestId>>()
    for deal in deals {
      for chest: ChestId, _ in dungeon.chests {
        if not deal.has(chest) and (key.pin is none or key.pin == chest) {
          longer.push(deal + [chest])
        }
      }
    }

    deals = longer
  }

  deals.filter(deal => can_finish(dungeon, deal.map(chest => dungeon.chests[chest])))
}
