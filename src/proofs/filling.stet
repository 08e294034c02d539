// The definitions and lemmas behind filling.stet's claims.
part of backward

// The pinned keys are in place, and no chest has two keys or is wrongly listed as empty.
spec fn is_part_filled(dungeon: Dungeon, key_chests: [ChestId?], empty: [ChestId]) -> Bool {
  opaque
  key_chests.size == dungeon.keys.size
    and empty.all_distinct(chest => chest)
    and (every chest in empty { Int(chest) < dungeon.chests.size })
    and every key, given in key_chests {
      (dungeon.keys[key].pin is none or dungeon.keys[key].pin == given)
        and if given is some(chest) {
          Int(chest) < dungeon.chests.size
            and not empty.has(chest)
            and every other in 0..key { key_chests[other] != chest }
        }
    }
}

proof fn begins_part_filled(dungeon: Dungeon, chests: [ChestId], sorted: [ChestId]) {
  require chests.all_distinct(chest => chest), every chest in chests { dungeon.is_free(chest) }
  require is_permutation(sorted, chests)
  claim is_part_filled(dungeon, dungeon.keys.map(key => key.pin), sorted)
}

spec fn keeps_given(placement: Placement, key_chests: [ChestId?]) -> Bool {
  every key, given in key_chests { given is none or placement.chests.get(key) == given }
}

spec fn Stage.opens_a_prefix(self, dungeon: Dungeon, chests: [ChestId]) -> Bool {
  every later in 0..chests.size {
    every earlier in 0..later {
      if has_chest(@accessible, dungeon, chests[later]) {
        has_chest(@accessible, dungeon, chests[earlier])
      }
    }
  }
}

// The order's keys from this one on are in chests that come before their doors. Each of the others
// has such a chest waiting, at its own position in `ahead`.
spec fn Order.is_filled_from(
  self,
  first: Int,
  dungeon: Dungeon,
  key_chests: [ChestId?],
  ahead: [ChestId],
) -> Bool {
  opaque
  @stages.size == @keys.size + 1
    and first <= ahead.size
    and (every stage in @stages { stage.opens_a_prefix(dungeon, ahead) })
    and every n, key in @keys {
      Int(key) < key_chests.size
        and if n < first {
          key_chests[Int(key)] is none and has_chest(@stages[n].accessible, dungeon, ahead[n])
        } else {
          key_chests[Int(key)] is some(chest) and has_chest(@stages[n].accessible, dungeon, chest)
        }
    }
}

proof fn stages_grow(order: Order, dungeon: Dungeon, chests: [ChestId]) {
  require order.is_true(dungeon, chests)
  claim order.is_growing()
}

proof fn opens_nth(stage: Stage, dungeon: Dungeon, chests: [ChestId], sorted: [ChestId], n: Int) {
  require is_permutation(sorted, chests), stage.opens_a_prefix(dungeon, sorted)
  require n >= 0, stage.has_chests(dungeon, chests, n + 1)
  claim n < sorted.size and has_chest(stage.accessible, dungeon, sorted[n])

  prove sorted[..n].count(chest => has_chest(stage.accessible, dungeon, chest)) <= n
}

proof fn begins_filling(order: Order, dungeon: Dungeon, chests: [ChestId], sorted: [ChestId]) {
  require order.opens_goal(dungeon, chests), every key in order.keys { dungeon.is_loose(key) }
  require is_permutation(sorted, chests)
  require if order.is_growing() {
    every stage in order.stages { stage.opens_a_prefix(dungeon, sorted) }
  }

  claim order.is_filled_from(order.keys.size, dungeon, dungeon.keys.map(key => key.pin), sorted)

  stages_grow(order, dungeon, chests)
  prove every n in 0..order.keys.size {
    n < sorted.size and has_chest(order.stages[n].accessible, dungeon, sorted[n])
  } by {
    opens_nth(order.stages[n], dungeon, chests, sorted, n)
  }
}

proof fn keeps_filling(
  order: Order,
  n: Int,
  dungeon: Dungeon,
  key_chests: [ChestId?],
  ahead: [ChestId],
  early: Int,
) {
  require 0 <= n < order.keys.size, n < order.stages.size, order.keys.all_distinct(key => key)
  require order.is_filled_from(n + 1, dungeon, key_chests, ahead), early <= ahead.size
  require if order.stages[n].opens_a_prefix(dungeon, ahead) {
    every at, chest in ahead {
      has_chest(order.stages[n].accessible, dungeon, chest) == (at < early)
    }
  }

  claim early > n and key_chests.get(Int(order.keys[n])) is some(none)
  claim order.is_filled_from(
    n,
    dungeon,
    key_chests.with_item_at(Int(order.keys[n]), ahead[early - 1]),
    ahead[..early - 1],
  )
}

proof fn is_finishable(
  order: Order,
  dungeon: Dungeon,
  chests: [ChestId],
  key_chests: [ChestId?],
  ahead: [ChestId],
  placement: Placement,
) {
  spec key_rooms = placement.key_rooms(dungeon)

  require order.opens_goal(dungeon, chests), order.is_filled_from(0, dungeon, key_chests, ahead)
  require placement.fits(dungeon), keeps_given(placement, key_chests)

  claim can_finish(dungeon, key_rooms)

  prove every region: List<Bool> {
    if confines_past_goal(region, dungeon, none_left_out(key_rooms)) { has_ending(region, dungeon) }
  } by {
    gets_to_stage(order, dungeon, chests, placement, region, order.keys.size)
  }
}

// A player who finds each key in the stage before it gets to every stage in turn.
proof fn gets_to_stage(
  order: Order,
  dungeon: Dungeon,
  chests: [ChestId],
  placement: Placement,
  region: List<Bool>,
  last: Int,
) {
  spec key_rooms = placement.key_rooms(dungeon)

  require order.is_true(dungeon, chests), 0 <= last < order.stages.size
  require placement.fits(dungeon)
  require every n, key in order.keys {
    key_rooms.get(Int(key)) is some(room) and is_in(order.stages[n].accessible, room)
  }

  require confines_past_goal(region, dungeon, none_left_out(key_rooms)),
    region.size <= Size.max_items()

  claim every n in 0..last + 1 { is_within(order.stages[n].accessible, region) }

  if last > 0 {
    gets_to_stage(order, dungeon, chests, placement, region, last - 1)
  }

  prove every key in order.keys[..last] {
    key_rooms.get(Int(key)) is some(room) and is_in(region, room)
  }
}
