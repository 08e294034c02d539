// Why backward.stet calls a dungeon impossible only if it is.
part of backward

// A placement gives each loose key a free chest of its own, so a list that has those keys' chests
// is no shorter than a list of the keys.
proof fn needs_a_chest_each(
  dungeon: Dungeon,
  placement: Placement,
  keys: [KeyId],
  chests: [ChestId],
) {
  require keys.all_distinct(key => key), every key in keys { dungeon.is_loose(key) }
  require placement.fits(dungeon), every key in keys { chests.has(placement.chests[Int(key)]) }
  claim keys.size <= chests.size

  pigeonhole(keys, key => placement.chests.get(Int(key)) else ChestId(0), chests)
}

proof fn loose_keys_are_in_free_chests(dungeon: Dungeon, placement: Placement) {
  require placement.fits(dungeon)
  claim every key: KeyId {
    if dungeon.is_loose(key) { dungeon.is_free(placement.chests[Int(key)]) }
  }
}

proof fn has_too_few_chests(dungeon: Dungeon, keys: [KeyId], chests: [ChestId]) {
  require are_loose_keys(keys, dungeon), keys.all_distinct(key => key)
  require are_free_chests(chests, dungeon), keys.size > chests.size
  claim is_impossible(dungeon)

  prove every placement: Placement { not placement.fits(dungeon) } by {
    needs_a_chest_each(dungeon, placement, keys, chests)
  }
}

// If a region keeps a player from the goal, a placement that finishes has a loose key inside it
// that opens a way out.
proof fn has_a_way_out(dungeon: Dungeon, placement: Placement, held: [KeyId], region: List<Bool>) {
  require finishes(placement, dungeon), region.size <= Size.max_items()
  require keeps_in(region, dungeon, held), not has_ending(region, dungeon)
  claim any key: KeyId { is_way_out(key, dungeon, placement, held, region) }
}

spec fn is_way_out(
  key: KeyId,
  dungeon: Dungeon,
  placement: Placement,
  held: [KeyId],
  region: [Bool],
) -> Bool {
  dungeon.is_loose(key)
    and not held.has(key)
    and puts_inside(placement, key, dungeon, region)
    and leads_out(key, region, dungeon, dungeon.doors.drawn)
}

spec fn puts_inside(placement: Placement, key: KeyId, dungeon: Dungeon, region: [Bool]) -> Bool {
  placement.chests.get(Int(key)) is some(chest) and has_chest(region, dungeon, chest)
}

proof fn is_blocked(dungeon: Dungeon, keys: [KeyId], region: List<Bool>) {
  require are_loose_keys(keys, dungeon), region.size <= Size.max_items()
  require keeps_in(region, dungeon, keys), not has_ending(region, dungeon)
  claim is_impossible(dungeon)
}

// The search for an order never backs out of keys that have hope. Those are keys that open the
// goal, or that some placement which finishes has in the rooms that they open.
spec fn has_hope(dungeon: Dungeon, held: [KeyId]) -> Bool {
  opaque
  are_enough(dungeon, held)
    or any placement: Placement { makes_accessible(placement, dungeon, held) }
}

spec fn are_enough(dungeon: Dungeon, held: [KeyId]) -> Bool {
  every region: List<Bool> {
    if keeps_in(region, dungeon, held) { has_ending(region, dungeon) }
  }
}

spec fn makes_accessible(placement: Placement, dungeon: Dungeon, held: [KeyId]) -> Bool {
  finishes(placement, dungeon) and every region: List<Bool> {
    if keeps_in(region, dungeon, held) {
      every key in held { puts_inside(placement, key, dungeon, region) }
    }
  }
}

proof fn begins_with_hope(dungeon: Dungeon) {
  claim has_hope(dungeon, []) or is_impossible(dungeon)
}

proof fn order_is_ignored(dungeon: Dungeon, a: [KeyId], b: [KeyId]) {
  require is_permutation(a, b)
  claim has_hope(dungeon, a) == has_hope(dungeon, b)

  prove every key: KeyId { a.has(key) == b.has(key) }
}

spec fn Stage.has_hope_left(self, dungeon: Dungeon, held: [KeyId]) -> Bool {
  any key in @untried { has_hope(dungeon, held + [key]) }
}

// A stage that has hope has passed it to the next one, or still has a key with hope to try. The
// only sets with hope that were tried are as large as a stage that has it.
spec fn Order.keeps_hope(self, dungeon: Dungeon, tried: Set<List<KeyId>>) -> Bool {
  @keys.size <= @stages.size <= @keys.size + 1
    and (every n, stage in @stages {
      if has_hope(dungeon, @keys[..n]) {
        stage.has_hope_left(dungeon, @keys[..n])
          or (n < @keys.size and has_hope(dungeon, @keys[..n + 1]))
      }
    })
    and every set in tried {
      if has_hope(dungeon, set) {
        set.size <= @keys.size and has_hope(dungeon, @keys[..set.size])
      }
    }
}

proof fn passes_hope_on(
  dungeon: Dungeon,
  keys: [KeyId],
  chests: [ChestId],
  held: [KeyId],
  stage: Stage,
) {
  require are_loose_keys(keys, dungeon), are_free_chests(chests, dungeon)
  require held.all_distinct(key => key), every key in held { keys.has(key) }
  require is_access_with(stage.accessible, dungeon, held)
  require if stage.has_chests(dungeon, chests, held.size + 1) {
    every key in keys {
      if leads_out(key, stage.accessible, dungeon, dungeon.doors.drawn) { stage.untried.has(key) }
    }
  }

  claim if has_hope(dungeon, held) {
    stage.has_hope_left(dungeon, held)
      or (has_ending(stage.accessible, dungeon) and stage.untried.is_empty())
  }

  // Once the goal is open, every larger set of keys opens it too, so only the other case needs
  // steps.
  if not has_ending(stage.accessible, dungeon) {
    prove every placement: Placement {
      if makes_accessible(placement, dungeon, held) { stage.has_hope_left(dungeon, held) }
    } by {
      has_a_way_out(dungeon, placement, held, stage.accessible)
      prove every key: KeyId {
        if is_way_out(key, dungeon, placement, held, stage.accessible) {
          stage.untried.has(key) and has_hope(dungeon, held + [key])
        }
      } by {
        follows_placement(dungeon, chests, placement, held, key, stage.accessible)
      }
    }
  }
}

proof fn one_more_key(dungeon: Dungeon, held: [KeyId], key: KeyId, accessible: [Bool]) {
  require is_access_with(accessible, dungeon, held)
  claim every region: List<Bool> {
    if keeps_in(region, dungeon, held + [key]) {
      keeps_in(region, dungeon, held) and is_within(accessible, region)
    }
  }
}

// Taking a key that the placement makes accessible keeps the hope, and there's a chest for it.
proof fn follows_placement(
  dungeon: Dungeon,
  chests: [ChestId],
  placement: Placement,
  held: [KeyId],
  key: KeyId,
  accessible: List<Bool>,
) {
  require are_free_chests(chests, dungeon), is_access_with(accessible, dungeon, held)
  require held.all_distinct(each => each), every each in held { dungeon.is_loose(each) }
  require makes_accessible(placement, dungeon, held),
    is_way_out(key, dungeon, placement, held, accessible)
  claim has_hope(dungeon, held + [key]) and chests_in(accessible, dungeon, chests) > held.size

  one_more_key(dungeon, held, key, accessible)
  loose_keys_are_in_free_chests(dungeon, placement)
  needs_a_chest_each(
    dungeon,
    placement,
    held + [key],
    chests.filter(chest => has_chest(accessible, dungeon, chest)),
  )
}
