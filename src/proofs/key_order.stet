// The definitions behind key_order.stet's claims.
part of backward

spec fn are_loose_keys(keys: [KeyId], dungeon: Dungeon) -> Bool {
  every key: KeyId { keys.has(key) == dungeon.is_loose(key) }
}

spec fn are_free_chests(chests: [ChestId], dungeon: Dungeon) -> Bool {
  chests.all_distinct(chest => chest)
    and every chest: ChestId { chests.has(chest) == dungeon.is_free(chest) }
}

spec fn Order.has_only(self, keys: [KeyId]) -> Bool {
  (every key in @keys { keys.has(key) }) and every stage in @stages {
    every key in stage.untried { keys.has(key) }
  }
}

// What a player has access to if they're given some loose keys, and find only the pinned ones.

spec fn has_chest(region: [Bool], dungeon: Dungeon, chest: ChestId) -> Bool {
  dungeon.chests.get(Int(chest)) is some(room) and is_in(region, room)
}

spec fn has_key(region: [Bool], dungeon: Dungeon, held: [KeyId], key: KeyId) -> Bool {
  Int(key) < dungeon.keys.size
    and (held.has(key)
      or (dungeon.keys[key].pin is some(chest) and has_chest(region, dungeon, chest)))
}

spec fn keeps_in(region: [Bool], dungeon: Dungeon, held: [KeyId]) -> Bool {
  is_in(region, dungeon.start) and every door in dungeon.doors.drawn {
    if not is_shut(region, dungeon, door)
        and (if door.key is some(key) { has_key(region, dungeon, held, key) }) {
      is_in(region, door.from) == is_in(region, door.to)
    }
  }
}

spec fn is_access_with(region: [Bool], dungeon: Dungeon, held: [KeyId]) -> Bool {
  opaque
  region.size <= Size.max_items() and keeps_in(region, dungeon, held) and every other: List<Bool> {
    if keeps_in(other, dungeon, held) { is_within(region, other) }
  }
}

spec fn leads_out(key: KeyId, region: [Bool], dungeon: Dungeon, doors: [Door]) -> Bool {
  any door in doors {
    door.key == key
      and is_in(region, door.from) != is_in(region, door.to)
      and not is_shut(region, dungeon, door)
  }
}

// What an order says, if the tester has been right.

// The stage has the rooms that these keys open. If it has a key to try, it has a chest for it.
spec fn Stage.is_true(self, dungeon: Dungeon, chests: [ChestId], held: [KeyId]) -> Bool {
  is_access_with(@accessible, dungeon, held)
    and (every key in @untried { not held.has(key) })
    and (@untried.is_empty() or @has_chests(dungeon, chests, held.size + 1))
}

spec fn Stage.has_chests(self, dungeon: Dungeon, chests: [ChestId], wanted: Int) -> Bool {
  chests_in(@accessible, dungeon, chests) >= wanted
}

spec fn chests_in(region: [Bool], dungeon: Dungeon, chests: [ChestId]) -> Int {
  opaque
  chests.count(chest => has_chest(region, dungeon, chest))
}

spec fn Order.is_true(self, dungeon: Dungeon, chests: [ChestId]) -> Bool {
  @keys.size <= @stages.size <= @keys.size + 1
    and @keys.all_distinct(key => key)
    and every n, stage in @stages {
      stage.is_true(dungeon, chests, @keys[..n])
        and (n == @keys.size or stage.has_chests(dungeon, chests, n + 1))
    }
}

spec fn Order.opens_goal(self, dungeon: Dungeon, chests: [ChestId]) -> Bool {
  @is_true(dungeon, chests)
    and @stages.size == @keys.size + 1
    and has_ending(@stages[@keys.size].accessible, dungeon)
}

spec fn Order.is_growing(self) -> Bool {
  every later in 0..@stages.size {
    every earlier in 0..later {
      is_within(@stages[earlier].accessible, @stages[later].accessible)
    }
  }
}
