// The definitions and lemmas behind backward.stet's claims.
part of backward

spec fn Order.has_only(self, keys: [KeyId]) -> Bool {
  (every key in @keys { keys.has(key) }) and every stage in @stages {
    every key in stage.untried { keys.has(key) }
  }
}

// The pinned keys are in place, and no chest has two keys or is wrongly listed as empty.
spec fn is_part_filled(dungeon: Dungeon, key_chests: [ChestId?], empty: [ChestId]) -> Bool {
  opaque
  key_chests.size == dungeon.keys.size
    and empty.all_distinct(chest => chest)
    and (every chest in empty { Int(chest) < dungeon.chests.size })
    and every key, given in key_chests {
      (dungeon.keys[key].pin is none or dungeon.keys[key].pin == given)
        and if given is some(chest) {
          Int(chest) < dungeon.chests.size
            and not empty.has(chest)
            and every other in 0..key { key_chests[other] != chest }
        }
    }
}

proof fn may_pass(
  dungeon: Dungeon,
  key_chests: [ChestId?],
  passed: [ChestId],
  ahead: [ChestId],
  at: Int,
) {
  require is_part_filled(dungeon, key_chests, passed + ahead), 0 <= at <= ahead.size
  claim is_part_filled(dungeon, key_chests, passed + ahead[at..] + ahead[..at])

  prove is_permutation(passed + ahead, passed + ahead[at..] + ahead[..at])

  permutation_distinct(passed + ahead, passed + ahead[at..] + ahead[..at], chest => chest)
}

proof fn may_fill(
  dungeon: Dungeon,
  key_chests: [ChestId?],
  empty: [ChestId],
  key: KeyId,
  chest: ChestId,
) {
  require is_part_filled(dungeon, key_chests, empty + [chest]), dungeon.is_loose(key)
  claim is_part_filled(dungeon, key_chests.with_item_at(Int(key), chest), empty)
}
