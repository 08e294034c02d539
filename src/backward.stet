// Builds a placement that can be finished, working backward from the goal.
//
// The tester first helps to find an order in which the doors can be opened, with a chest to spare
// for each key. Then the last key goes in the last chest that comes before its door, and so on back
// to the start. Searching orders, and not chests, keeps a dead end from being met again for every
// arrangement of the other keys.
import graph
import ./dungeon { ChestId, Dungeon, KeyId, RoomId }
import ./old_module { Verdict }
import ./placement { Placement }
import ./plan { Plan }
import ./tester { Tester }

part proofs/backward

// The reasons that no placement can finish a dungeon.
pub table Impossible | reason: Str {
  too_few_chests     | "it has more keys than chests"
  blocked_by_pins    | "the pinned keys block the goal, even for a player who has all the others"
  chests_too_late    | "too few of its chests come before the locked doors"
}

pub fn place(dungeon: Dungeon, edit tester: Tester) -> Plan {
  claim if succeeds { result.is_sound(dungeon) }

  keys = keys_from_goal(dungeon)
  chests = dungeon.free_chests()
  if keys.size > chests.size { fail Impossible.too_few_chests }
  if not tester.test(holding(dungeon, keys)).can_finish { fail Impossible.blocked_by_pins }

  order = find_order(dungeon, keys, chests, edit tester)
  tester.try_placement(dungeon, fill_backward(dungeon, chests, order))
    else panic("each key comes before its door")
}

// The rooms that a player can reach with the keys so far, and the keys that are left to try next.
type Stage { reached: List<Bool>, untried: List<KeyId> }

// Loose keys in the order that they're used. `stages[n]` is for a player who has the first n.
type Order { keys: List<KeyId> = [], stages: List<Stage> = [] }

// Searches depth first. It takes a test for each key, unless the chests run out on the way. If they
// run out once the goal is open, the remaining keys are left out of the order.
fn find_order(dungeon: Dungeon, keys: [KeyId], chests: [ChestId], edit tester: Tester) -> Order {
  proved require every key in keys { dungeon.is_loose(key) }
  claim if succeeds { result.has_only(keys) }

  var order = Order {}, tried = Set<List<KeyId>>()
  loop {
    invariant order.has_only(keys)

    verdict = tester.test(holding(dungeon, order.keys))
    chests_reached = chests.count(chest => verdict.reached[Int(dungeon.chests[chest])])
    untried = if chests_reached > order.keys.size {
      next_keys(dungeon, keys, order.keys, verdict)
    } else {
      []
    }

    order.stages.push(Stage { reached: verdict.reached, untried })
    if verdict.can_finish and untried.is_empty() { return order }
    order.advance(edit tried)
  }
}

// Adds a key, after backing out of any dead ends. What a player can reach depends only on which
// keys they hold, so no set of keys is tried twice.
fn Order.advance(edit self, edit tried: Set<List<KeyId>>) {
  claim every keys: List<KeyId> {
    if (old self).has_only(keys) { @has_only(keys) }
  }

  loop {
    if @stages[@keys.size].untried.pop() is some(key) {
      @keys.push(key)
      if tried.add(@keys.sorted()) { return }
    } else {
      _ = @stages.pop()
    }

    _ = @keys.pop() else fail Impossible.chests_too_late
  }
}

// Each key's room, for testing a player who is given these loose keys and finds no others.
fn holding(dungeon: Dungeon, held: [KeyId]) -> List<RoomId?> {
  var key_rooms = dungeon.keys.map(key => key.pin.map(chest => dungeon.chests[chest]))
  for key in held { key_rooms[Int(key)] = dungeon.start }
  key_rooms
}

// The keys that would open new rooms. Those that only open shortcuts wait until the goal is open
// and there are no others.
fn next_keys(dungeon: Dungeon, keys: [KeyId], held: [KeyId], verdict: Verdict) -> List<KeyId> {
  claim every key in result { keys.has(key) }

  var opens_rooms = List.filled(dungeon.keys.size, false)
  for door in dungeon.doors.drawn {
    if door.key is some(key) and verdict.reached[Int(door.from)] != verdict.reached[Int(door.to)] {
      opens_rooms[Int(key)] = true
    }
  }

  useful = keys.filter(key => opens_rooms[Int(key)])
  if not useful.is_empty() or not verdict.can_finish { return useful }
  held_set = Set.of(held)
  keys.filter(key => not held_set.has(key))
}

// Filling late chests first saves the early ones for the keys that need them.
fn fill_backward(dungeon: Dungeon, chests: [ChestId], order: Order) -> Placement {
  proved require every key in order.keys { dungeon.is_loose(key) }
  proved require chests.all_distinct(chest => chest)
    and every chest in chests { dungeon.is_free(chest) }
  claim result.fits(dungeon)

  var key_chests = dungeon.keys.map(key => key.pin), passed = List<ChestId>()
  var ahead = chests.sorted_by(chest => order.keys_to_reach(dungeon.chests[chest]))
  for keys_held, key in reverse order.keys {
    invariant is_part_filled(dungeon, key_chests, passed + ahead)

    in_reach =
      ahead.partition_point(chest => order.keys_to_reach(dungeon.chests[chest]) <= keys_held)
    proof may_pass(dungeon, key_chests, passed, ahead, in_reach)
    passed.append(ahead.split_off(in_reach))
    spec empty = passed + ahead
    chest = ahead.pop() else panic("the order leaves a chest for each of its keys")
    prove empty == passed + ahead + [chest]
    proof may_fill(dungeon, key_chests, passed + ahead, key, chest)
    key_chests[Int(key)] = chest
  }

  fill_rest(dungeon, key_chests, passed + ahead)
}

// Any keys that were left out of the order take the chests that remain.
fn fill_rest(dungeon: Dungeon, key_chests: [ChestId?], empty: [ChestId]) -> Placement {
  proved require is_part_filled(dungeon, key_chests, empty)
  claim result.fits(dungeon)

  var chests = List<ChestId>(), left = copy empty
  for done, given in key_chests {
    invariant left.is_prefix_of(empty) and chests.size == done
    invariant every key, chest in chests {
      if key_chests[key] is some(own) {
        chest == own
      } else {
        empty.has(chest) and not left.has(chest)
      }
    }

    invariant chests.all_distinct(chest => chest)

    chests.push(given else left.pop() else panic("there are as many chests as keys"))
  }

  Placement { chests }
}

fn Order.keys_to_reach(self, room: RoomId) -> Size {
  @stages.partition_point(stage => not stage.reached[Int(room)])
}

// The loose keys, beginning with the one whose door is nearest the goal. The search takes them from
// the end, so it opens that door as late as it can.
fn keys_from_goal(dungeon: Dungeon) -> List<KeyId> {
  claim every key in result { dungeon.is_loose(key) }

  var keys = Set<KeyId>()
  for room in graph.reachable(
    [dungeon.goal],
    from => dungeon.doors.out_of(from).map(door => door.to),
  ) {
    keys.extend(dungeon.doors.out_of(room).filter_map(door => door.key))
  }

  keys.keys().filter(key => dungeon.keys[key].pin is none)
}
