// Which chest each key is in.
import ./dungeon { ChestId, Dungeon, RoomId }

// There's one chest for each of the dungeon's keys, in the same order.
pub data Placement { chests: List<ChestId> }

// **Each key appears exactly once,** in one of the dungeon's chests, which it has to itself.
pub spec fn Placement.has_each_key_once(self, dungeon: Dungeon) -> Bool {
  @chests.size == dungeon.keys.size and every key, chest in @chests {
    Int(chest) < dungeon.chests.size and every other in 0..key { @chests[other] != chest }
  }
}

// **Pinned keys never move.**
pub spec fn Placement.keeps_pins(self, dungeon: Dungeon) -> Bool {
  every at, key in dungeon.keys {
    if key.pin is some(pin) { at < @chests.size and @chests[at] == pin }
  }
}

pub spec fn Placement.fits(self, dungeon: Dungeon) -> Bool {
  @has_each_key_once(dungeon) and @keeps_pins(dungeon)
}

// Accepts a placement from code that nothing is proved about.
pub fn Placement.checked(dungeon: Dungeon, chests: [ChestId]) -> Placement? {
  claim if result is some(placement) { placement.chests == chests and placement.fits(dungeon) }
  claim every placement: Placement {
    if placement.chests == chests and placement.fits(dungeon) { result is not none }
  }

  if chests.size != dungeon.keys.size { return none }
  var used = Set<ChestId>()
  for key, chest in chests {
    invariant every other in used { chests[..key].has(other) }

    if Int(chest) >= dungeon.chests.size or used.has(chest) { return none }
    if dungeon.keys[key].pin is some(pin) and chest != pin { return none }
    used.add(chest)
  }

  Placement { chests }
}

// Swaps what's in two chests, either of which may be empty.
pub fn Placement.exchanged(self, dungeon: Dungeon, a: ChestId, b: ChestId) -> Placement {
  proved require @fits(dungeon) and dungeon.is_free(a) and dungeon.is_free(b)
  claim result.fits(dungeon)

  Placement {
    chests: @chests.map(chest => if chest == a { b } else if chest == b { a } else { chest }),
  }
}

// Each key's room, for claims. The start stands in for a chest that `fits` rules out.
pub spec fn Placement.key_rooms(self, dungeon: Dungeon) -> [RoomId] {
  claim result.size == @chests.size
  claim every key, chest in @chests {
    if Int(chest) < dungeon.chests.size { result[key] == dungeon.chests[chest] }
  }

  @chests.map(chest => dungeon.chests.get(Int(chest)) else dungeon.start)
}

// Each key's room.
pub fn Placement.rooms(self, dungeon: Dungeon) -> List<RoomId> {
  claim result.size == @chests.size and result == @key_rooms(dungeon)
  claim every key, chest in @chests { dungeon.chests.get(Int(chest)) == result[key] }

  @chests.map(chest => dungeon.chests[chest])
}
