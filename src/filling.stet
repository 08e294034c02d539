// Turns an order of keys into a placement, by giving each key a chest that comes before its door.
part of backward

// Filling late chests first saves the early ones for the keys that need them. It returns none if
// the chests run out.
fn fill_backward(dungeon: Dungeon, chests: [ChestId], order: Order) -> Placement? {
  proved require every key in order.keys { dungeon.is_loose(key) }
  proved require are_free_chests(chests, dungeon)
  proved require dungeon.keys.count(key => key.pin is none) <= chests.size
  claim if result is some(placement) { placement.fits(dungeon) }
  claim if order.opens_goal(dungeon, chests) {
    result is some(placement) and can_finish(dungeon, placement.key_rooms(dungeon))
  }

  var key_chests = dungeon.keys.map(key => key.pin), passed = List<ChestId>()
  var ahead = order.earliest_first(dungeon, chests)
  proof begins_part_filled(dungeon, chests, ahead)
  proof if order.opens_goal(dungeon, chests) { begins_filling(order, dungeon, chests, ahead) }
  for keys_held, key in reverse order.keys {
    // No chest is given twice, and the pins stay, whatever the tester answered.
    invariant is_part_filled(dungeon, key_chests, passed + ahead)
    invariant if order.opens_goal(dungeon, chests) {
      order.is_filled_from(keys_held, dungeon, key_chests, ahead)
        and key_chests.count(chest => chest is none) <= passed.size + ahead.size
    }

    early = order.stages[keys_held].count_early(dungeon, ahead)
    proof if order.opens_goal(dungeon, chests) {
      keeps_filling(order, keys_held, dungeon, key_chests, ahead, early)
    }

    if early == 0 { return none }
    passed.append(ahead.split_off(early))
    key_chests[Int(key)] = ahead.remove(early - 1)
  }

  spec unused = ahead
  placement = try fill_rest(dungeon, key_chests, passed + ahead)
  proof if order.opens_goal(dungeon, chests) {
    is_finishable(order, dungeon, chests, key_chests, unused, placement)
  }

  placement
}

// Any keys that were left out of the order take the chests that remain.
fn fill_rest(dungeon: Dungeon, key_chests: [ChestId?], empty: [ChestId]) -> Placement? {
  proved require is_part_filled(dungeon, key_chests, empty)
  claim (result is not none) == (key_chests.count(chest => chest is none) <= empty.size)
  claim if result is some(placement) {
    placement.fits(dungeon) and keeps_given(placement, key_chests)
  }

  var chests = List<ChestId>(), left = copy empty
  for done, given in key_chests {
    invariant left.is_prefix_of(empty) and chests.size == done
    invariant left.size == empty.size - key_chests[..done].count(chest => chest is none)
    invariant every key, chest in chests {
      if key_chests[key] is some(own) {
        chest == own
      } else {
        empty.has(chest) and not left.has(chest)
      }
    }

    chests.push(given else try left.pop())
  }

  Placement { chests }
}

// Sorts chests by the number of keys that it takes to get to them.
fn Order.earliest_first(self, dungeon: Dungeon, chests: [ChestId]) -> List<ChestId> {
  claim is_permutation(result, chests)
  claim if @is_growing() {
    every stage in @stages { stage.opens_a_prefix(dungeon, result) }
  }

  chests.sorted_by(chest => @keys_to_access(dungeon.chests[chest]))
}

fn Order.keys_to_access(self, room: RoomId) -> Size {
  claim if @is_growing() {
    every keys_held, stage in @stages { is_in(stage.accessible, room) == (result <= keys_held) }
  }

  @stages.partition_point(stage => stage.accessible.get(Int(room)) != true)
}

// The number of chests that this stage has access to, in a list that has those first.
fn Stage.count_early(self, dungeon: Dungeon, chests: [ChestId]) -> Size {
  claim result <= chests.size
  claim if @opens_a_prefix(dungeon, chests) {
    every at, chest in chests { has_chest(@accessible, dungeon, chest) == (at < result) }
  }

  chests.partition_point(chest => @accessible[Int(dungeon.chests[chest])])
}
