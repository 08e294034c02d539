// Finds an order in which the doors can be opened, with a chest to spare for each key. Searching
// orders, and not chests, keeps a dead end from being met again for every arrangement of the other
// keys.
part of backward

// The rooms that the keys so far give access to, how many of their chests those keys leave empty,
// and the keys that are left to try next.
type Stage { accessible: List<Bool>, spare_chests: Int, untried: List<KeyId> }

// Loose keys in the order that they're used. `stages[n]` is for a player who has the first n.
type Order { keys: List<KeyId> = [], stages: List<Stage> = [] }

// A key that repays its chest is no mistake, unless a loop leads to the same chest. So the quick
// search tries no other key in its place, or each such key would double the cost of any wrong
// guess. The full search skips nothing.
type Search = quick | full

// A search that skipped keys is unsure, since one of them might have led to an order.
type Finding = found(Order) | ruled_out | unsure

// Tries the quick search, and then the full one if that's needed to refuse the dungeon.
fn find_order(dungeon: Dungeon, keys: [KeyId], chests: [ChestId], edit tester: Tester) -> Order {
  proved require are_loose_keys(keys, dungeon) and are_free_chests(chests, dungeon)
  claim if fails Impossible and has_been_right(dungeon) { is_impossible(dungeon) }
  claim tester.tests == old tester.tests + OldDungeon.test.calls.size
  claim if fails OutOfTests(_) { tester.tests == old tester.max_tests }
  claim if succeeds { result.has_only(keys) }
  claim if succeeds and has_been_right(dungeon) { result.opens_goal(dungeon, chests) }

  var finding = search_orders(:quick, dungeon, keys, chests, edit tester)
  if finding is :unsure {
    finding = search_orders(:full, dungeon, keys, chests, edit tester)
  }

  :found(order) = finding else fail Impossible.chests_too_late
  order
}

// Searches depth first. It takes a test for each key, unless the chests run out on the way. If they
// run out once the goal is open, the remaining keys are left out of the order.
fn search_orders(
  kind: Search,
  dungeon: Dungeon,
  keys: [KeyId],
  chests: [ChestId],
  edit tester: Tester,
) -> Finding {
  proved require are_loose_keys(keys, dungeon) and are_free_chests(chests, dungeon)
  claim tester.tests == old tester.tests + OldDungeon.test.calls.size
  claim if fails { tester.tests == old tester.max_tests }
  claim if succeeds {
    match result {
      :found(order) => order.has_only(keys)
        and if has_been_right(dungeon) { order.opens_goal(dungeon, chests) }
      :ruled_out => if has_been_right(dungeon) { is_impossible(dungeon) }
      :unsure => kind == :quick
    }
  }

  var order = Order {}, tried = Set<List<KeyId>>(), has_skipped = false

  // If any placement finishes, the empty order has hope, and only skipping keys can lose it.
  proof begins_with_hope(dungeon)
  loop {
    invariant order.has_only(keys) and order.stages.size == order.keys.size
    invariant if has_been_right(dungeon) {
      order.is_true(dungeon, chests) and (has_skipped or order.keeps_hope(dungeon, tried))
    }

    verdict = tester.test(holding(dungeon, order.keys))
    is_goal_open = verdict.can_finish
    stage = Stage.of(dungeon, keys, chests, order.keys, verdict)
    prove if has_been_right(dungeon) { stage.is_true(dungeon, chests, order.keys) }
    proof if has_been_right(dungeon) { passes_hope_on(dungeon, keys, chests, order.keys, stage) }
    if kind == :quick and order.has_keys_to_skip(stage) {
      order.stages[order.keys.size - 1].untried.clear()
      has_skipped = true
    }

    is_complete = is_goal_open and stage.untried.is_empty()
    order.stages.push(stage)
    if is_complete { return :found(order) }
    order.advance(edit tried, proof_only(dungeon), proof_only(chests)) catch NoKeyLeft(_) {
      return if has_skipped { :unsure } else { :ruled_out }
    }
  }
}

// Takes the tester's verdict on a player who holds these keys.
fn Stage.of(
  dungeon: Dungeon,
  keys: [KeyId],
  chests: [ChestId],
  held: [KeyId],
  take verdict: Verdict,
) -> Stage {
  accessible_chests = chests.count(chest => verdict.accessible[Int(dungeon.chests[chest])])
  spare_chests = accessible_chests - held.size
  untried = if spare_chests > 0 {
    is_goal_shut = missed_room(dungeon, verdict.accessible) is not none
    next = next_keys(dungeon, keys, held, verdict, is_goal_shut)
    key_choice.best_last(dungeon, next, held, spare_chests, is_goal_shut)
  } else {
    []
  }

  Stage { accessible: take verdict.accessible, spare_chests, untried }
}

// Whether the last key, which led to this stage, repaid its chest and has rivals that are untried.
fn Order.has_keys_to_skip(self, next: Stage) -> Bool {
  before = @stages.last() else return false
  next.spare_chests >= before.spare_chests and not before.untried.is_empty()
}

data NoKeyLeft {}

// Adds a key, after backing out of any dead ends, and fails if there's none left to try. A player's
// access depends only on which keys they hold, so no set of keys is tried twice.
fn Order.advance(
  edit self,
  edit tried: Set<List<KeyId>>,
  dungeon: ProofOnly<Dungeon>,
  chests: ProofOnly<List<ChestId>>,
) {
  proved require @stages.size == @keys.size + 1
  claim if succeeds { @stages.size == @keys.size }
  claim if (old self).keeps_hope(dungeon, old tried) {
    if succeeds { @keeps_hope(dungeon, tried) } else { not has_hope(dungeon, []) }
  }

  claim if succeeds and (old self).is_true(dungeon, chests) { @is_true(dungeon, chests) }
  claim every keys: List<KeyId> {
    if (old self).has_only(keys) { @has_only(keys) }
  }

  loop {
    invariant @stages.size == @keys.size + 1
    invariant if (old self).keeps_hope(dungeon, old tried) { @keeps_hope(dungeon, tried) }
    invariant if (old self).is_true(dungeon, chests) { @is_true(dungeon, chests) }

    if @stages[@keys.size].untried.pop() is some(key) {
      @keys.push(key)
      sorted = @keys.sorted()
      proof order_is_ignored(dungeon, @keys, sorted)
      if tried.add(sorted) { return }
    } else {
      _ = @stages.pop()
    }

    _ = @keys.pop() else fail NoKeyLeft {}
  }
}

// The keys that would open new rooms. Those that only open shortcuts wait until the goal is open
// and there are no others.
fn next_keys(
  dungeon: Dungeon,
  keys: [KeyId],
  held: [KeyId],
  verdict: Verdict,
  is_goal_shut: Bool,
) -> List<KeyId> {
  proved require is_goal_shut == not has_required(verdict.accessible, dungeon)
  claim every key in result { keys.has(key) }
  claim every key in keys {
    if leads_out(key, verdict.accessible, dungeon, dungeon.doors.drawn) { result.has(key) }
  }

  claim if keeps_in(verdict.accessible, dungeon, held) {
    every key in result { not held.has(key) }
  }

  var opens_rooms = List.filled(dungeon.keys.size, false)
  for done, door in dungeon.doors.drawn {
    invariant every key: KeyId {
      (opens_rooms.get(Int(key)) == true)
        == leads_out(key, verdict.accessible, dungeon, dungeon.doors.drawn[..done])
    }

    if is_goal_shut and door.touches(dungeon.goal) { continue }
    if door.key is some(key)
        and verdict.accessible[Int(door.from)] != verdict.accessible[Int(door.to)] {
      opens_rooms[Int(key)] = true
    }
  }

  useful = keys.filter(key => opens_rooms[Int(key)])
  if not useful.is_empty() or not verdict.can_finish { return useful }
  held_set = Set.of(held)
  keys.filter(key => not held_set.has(key))
}
