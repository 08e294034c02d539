// Builds a placement that can be finished, working backward from the goal.
//
// The tester first helps to find an order in which the doors can be opened, with a chest to spare
// for each key. Then the last key goes in the last chest that comes before its door, and so on back
// to the start. Searching orders, and not chests, keeps a dead end from being met again for every
// arrangement of the other keys.
import graph
import ./access {
  can_finish, confines_past_goal, has_ending, has_required, is_access_past_goal, is_in, is_shut,
  is_within, none_left_out, opens_past_goal,
}
import ./dungeon { ChestId, Door, Dungeon, KeyId, RoomId }
import ./key_choice
import ./old_module { OldDungeon, Verdict }
import ./placement { Placement }
import ./plan { Plan }
import ./tester { OutOfTests, Tester, has_been_right, is_right }

part proofs/backward, proofs/refusal

// The reasons that no placement can finish a dungeon.
pub type Impossible =
  | too_few_chests
  | beyond_goal(room: Text)
  | cut_off_by_pins(room: Text)
  | blocked_by_pins
  | chests_too_late

// **No placement finishes this dungeon.**
pub spec fn is_impossible(dungeon: Dungeon) -> Bool {
  every placement: Placement { not finishes(placement, dungeon) }
}

pub spec fn finishes(placement: Placement, dungeon: Dungeon) -> Bool {
  placement.fits(dungeon) and can_finish(dungeon, placement.key_rooms(dungeon))
}

pub fn place(dungeon: Dungeon, edit tester: Tester) -> Plan {
  claim if succeeds { result.is_sound(dungeon) }
  claim tester.tests == old tester.tests + OldDungeon.test.calls.size
  claim if fails OutOfTests(_) { tester.tests == old tester.max_tests }
  claim if fails Impossible and has_been_right(dungeon) { is_impossible(dungeon) }

  search(dungeon, edit tester) else panic("the C tester gave a wrong answer")
}

// **The backward placement can be finished.** Only a wrong answer from the tester leads to none.
fn search(dungeon: Dungeon, edit tester: Tester) -> Plan? {
  claim if succeeds and result is some(plan) { plan.is_sound(dungeon) }
  claim if succeeds and has_been_right(dungeon) { result is not none }
  claim tester.tests == old tester.tests + OldDungeon.test.calls.size
  claim if fails OutOfTests(_) { tester.tests == old tester.max_tests }
  claim if fails Impossible and has_been_right(dungeon) { is_impossible(dungeon) }

  keys = keys_from_goal(dungeon)
  chests = dungeon.free_chests()
  loose = dungeon.loose_keys()
  if loose.size > chests.size {
    proof has_too_few_chests(dungeon, loose, chests)
    fail Impossible.too_few_chests
  }

  before_goal = dungeon.before_goal()
  if missed_room(dungeon, before_goal) is some(room) {
    // The goal stays shut, so no key leads out of these rooms.
    proof is_blocked(dungeon, keys, before_goal)
    fail Impossible.beyond_goal(dungeon.rooms[room])
  }

  with_all = tester.test(holding(dungeon, keys))
  if not with_all.can_finish {
    // No placement gives a player more than every loose key.
    proof if has_been_right(dungeon) { is_blocked(dungeon, keys, with_all.accessible) }
    room = missed_room(dungeon, with_all.accessible) else fail Impossible.blocked_by_pins
    fail Impossible.cut_off_by_pins(dungeon.rooms[room])
  }

  order = find_order(dungeon, keys, chests, edit tester)
  tester.try_placement(dungeon, try fill_backward(dungeon, chests, order))
}

// The rooms that the keys so far give access to, how many of their chests those keys leave empty,
// and the keys that are left to try next.
type Stage { accessible: List<Bool>, spare_chests: Int, untried: List<KeyId> }

// Loose keys in the order that they're used. `stages[n]` is for a player who has the first n.
type Order { keys: List<KeyId> = [], stages: List<Stage> = [] }

// A key that repays its chest is no mistake, unless a loop leads to the same chest. So a quick
// search tries no other key in its place, or each such key would double the cost of any wrong
// guess. If that skipped some keys and found nothing, a full search follows, before any dungeon is
// refused.
type Pass = quick | has_skipped | full

// Searches depth first. It takes a test for each key, unless the chests run out on the way. If they
// run out once the goal is open, the remaining keys are left out of the order.
fn find_order(dungeon: Dungeon, keys: [KeyId], chests: [ChestId], edit tester: Tester) -> Order {
  proved require are_loose_keys(keys, dungeon) and are_free_chests(chests, dungeon)
  claim if fails Impossible and has_been_right(dungeon) { is_impossible(dungeon) }
  claim tester.tests == old tester.tests + OldDungeon.test.calls.size
  claim if fails OutOfTests(_) { tester.tests == old tester.max_tests }
  claim if succeeds { result.has_only(keys) }
  claim if succeeds and has_been_right(dungeon) { result.opens_goal(dungeon, chests) }

  var order = Order {}, tried = Set<List<KeyId>>(), pass = Pass.quick

  // If any placement finishes, the empty order has hope, and only skipping keys can lose it.
  proof begins_with_hope(dungeon)
  loop {
    invariant order.has_only(keys) and order.stages.size == order.keys.size
    invariant if has_been_right(dungeon) {
      order.is_true(dungeon, chests) and (pass == :has_skipped or order.keeps_hope(dungeon, tried))
    }

    verdict = tester.test(holding(dungeon, order.keys))
    accessible_chests = chests.count(chest => verdict.accessible[Int(dungeon.chests[chest])])
    spare_chests = accessible_chests - order.keys.size
    if pass != :full and order.settle_last_key(spare_chests) { pass = :has_skipped }
    untried = if spare_chests > 0 {
      next = next_keys(dungeon, keys, order.keys, verdict)
      is_goal_shut = missed_room(dungeon, verdict.accessible) is not none
      key_choice.best_last(dungeon, next, order.keys, spare_chests, is_goal_shut)
    } else {
      []
    }

    stage = Stage { accessible: verdict.accessible, spare_chests, untried }
    prove accessible_chests == chests.count(chest => has_chest(stage.accessible, dungeon, chest))
    prove if has_been_right(dungeon) { stage.is_true(dungeon, chests, order.keys) }
    proof if has_been_right(dungeon) { passes_hope_on(dungeon, keys, chests, order.keys, stage) }
    order.stages.push(stage)
    if verdict.can_finish and untried.is_empty() { return order }
    order.advance(edit tried, proof_only(dungeon), proof_only(chests)) catch dead_end {
      if pass != :has_skipped { fail dead_end }
      (order, tried, pass) = (Order {}, Set(), :full)
    }
  }
}

// Drops the other choices for the last key, if that left as many chests to spare as there were
// before it. Returns true if there were any to drop.
fn Order.settle_last_key(edit self, spare_chests: Int) -> Bool {
  edit before = @stages.last() else return false
  if spare_chests < before.spare_chests or before.untried.is_empty() { return false }
  before.untried.clear()
  true
}

// Adds a key, after backing out of any dead ends. A player's access depends only on which keys they
// hold, so no set of keys is tried twice.
fn Order.advance(
  edit self,
  edit tried: Set<List<KeyId>>,
  dungeon: ProofOnly<Dungeon>,
  chests: ProofOnly<List<ChestId>>,
) {
  proved require @stages.size == @keys.size + 1
  claim if succeeds { @stages.size == @keys.size }
  claim if (old self).keeps_hope(dungeon, old tried) {
    if succeeds { @keeps_hope(dungeon, tried) } else { not has_hope(dungeon, []) }
  }

  claim if succeeds and (old self).is_true(dungeon, chests) { @is_true(dungeon, chests) }
  claim every keys: List<KeyId> {
    if (old self).has_only(keys) { @has_only(keys) }
  }

  loop {
    invariant @stages.size == @keys.size + 1
    invariant if (old self).keeps_hope(dungeon, old tried) { @keeps_hope(dungeon, tried) }
    invariant if (old self).is_true(dungeon, chests) { @is_true(dungeon, chests) }

    if @stages[@keys.size].untried.pop() is some(key) {
      @keys.push(key)
      sorted = @keys.sorted()
      proof order_is_ignored(dungeon, @keys, sorted)
      if tried.add(sorted) { return }
    } else {
      _ = @stages.pop()
    }

    _ = @keys.pop() else fail Impossible.chests_too_late
  }
}

// Each key's room, for testing a player who is given these loose keys and finds no others.
fn holding(dungeon: Dungeon, held: [KeyId]) -> List<RoomId?> {
  claim every region: List<Bool> {
    confines_past_goal(region, dungeon, result) == keeps_in(region, dungeon, held)
  }

  var key_rooms = dungeon.keys.map(key => key.pin.map(chest => dungeon.chests[chest]))
  for key in held { key_rooms[Int(key)] = dungeon.start }
  key_rooms
}

// The first required room that's outside a region.
fn missed_room(dungeon: Dungeon, region: [Bool]) -> RoomId? {
  claim (result is none) == has_required(region, dungeon)

  dungeon.required.first_where(room => not region[Int(room)])
}

// The keys that would open new rooms. Those that only open shortcuts wait until the goal is open
// and there are no others.
fn next_keys(dungeon: Dungeon, keys: [KeyId], held: [KeyId], verdict: Verdict) -> List<KeyId> {
  claim every key in result { keys.has(key) }
  claim every key in keys {
    if leads_out(key, verdict.accessible, dungeon, dungeon.doors.drawn) { result.has(key) }
  }

  claim if keeps_in(verdict.accessible, dungeon, held) {
    every key in result { not held.has(key) }
  }

  is_goal_shut = missed_room(dungeon, verdict.accessible) is not none
  var opens_rooms = List.filled(dungeon.keys.size, false)
  for done, door in dungeon.doors.drawn {
    invariant every key: KeyId {
      (opens_rooms.get(Int(key)) == true)
        == leads_out(key, verdict.accessible, dungeon, dungeon.doors.drawn[..done])
    }

    if is_goal_shut and door.touches(dungeon.goal) { continue }
    if door.key is some(key)
        and verdict.accessible[Int(door.from)] != verdict.accessible[Int(door.to)] {
      opens_rooms[Int(key)] = true
    }
  }

  useful = keys.filter(key => opens_rooms[Int(key)])
  if not useful.is_empty() or not verdict.can_finish { return useful }
  held_set = Set.of(held)
  keys.filter(key => not held_set.has(key))
}

// Filling late chests first saves the early ones for the keys that need them. It returns none if
// the chests run out.
fn fill_backward(dungeon: Dungeon, chests: [ChestId], order: Order) -> Placement? {
  proved require every key in order.keys { dungeon.is_loose(key) }
  proved require are_free_chests(chests, dungeon)
  proved require dungeon.keys.count(key => key.pin is none) <= chests.size
  claim if result is some(placement) { placement.fits(dungeon) }
  claim if order.opens_goal(dungeon, chests) {
    result is some(placement) and can_finish(dungeon, placement.key_rooms(dungeon))
  }

  var key_chests = dungeon.keys.map(key => key.pin), passed = List<ChestId>()
  var ahead = order.earliest_first(dungeon, chests)
  proof begins_part_filled(dungeon, chests, ahead)
  proof if order.opens_goal(dungeon, chests) { begins_filling(order, dungeon, chests, ahead) }
  for keys_held, key in reverse order.keys {
    // No chest is given twice, and the pins stay, whatever the tester answered.
    invariant is_part_filled(dungeon, key_chests, passed + ahead)
    invariant if order.opens_goal(dungeon, chests) {
      order.is_filled_from(keys_held, dungeon, key_chests, ahead)
        and key_chests.count(chest => chest is none) <= passed.size + ahead.size
    }

    early = order.stages[keys_held].count_early(dungeon, ahead)
    proof if order.opens_goal(dungeon, chests) {
      keeps_filling(order, keys_held, dungeon, key_chests, ahead, early)
    }

    if early == 0 { return none }
    passed.append(ahead.split_off(early))
    key_chests[Int(key)] = ahead.remove(early - 1)
  }

  spec unused = ahead
  placement = try fill_rest(dungeon, key_chests, passed + ahead)
  proof if order.opens_goal(dungeon, chests) {
    is_finishable(order, dungeon, chests, key_chests, unused, placement)
  }

  placement
}

// Any keys that were left out of the order take the chests that remain.
fn fill_rest(dungeon: Dungeon, key_chests: [ChestId?], empty: [ChestId]) -> Placement? {
  proved require is_part_filled(dungeon, key_chests, empty)
  claim (result is not none) == (key_chests.count(chest => chest is none) <= empty.size)
  claim if result is some(placement) {
    placement.fits(dungeon) and keeps_given(placement, key_chests)
  }

  var chests = List<ChestId>(), left = copy empty
  for done, given in key_chests {
    invariant left.is_prefix_of(empty) and chests.size == done
    invariant left.size == empty.size - key_chests[..done].count(chest => chest is none)
    invariant every key, chest in chests {
      if key_chests[key] is some(own) {
        chest == own
      } else {
        empty.has(chest) and not left.has(chest)
      }
    }

    chests.push(given else try left.pop())
  }

  Placement { chests }
}

// Sorts chests by the number of keys that it takes to get to them.
fn Order.earliest_first(self, dungeon: Dungeon, chests: [ChestId]) -> List<ChestId> {
  claim is_permutation(result, chests)
  claim if @is_growing() {
    every stage in @stages { stage.opens_a_prefix(dungeon, result) }
  }

  chests.sorted_by(chest => @keys_to_access(dungeon.chests[chest]))
}

fn Order.keys_to_access(self, room: RoomId) -> Size {
  claim if @is_growing() {
    every keys_held, stage in @stages { is_in(stage.accessible, room) == (result <= keys_held) }
  }

  @stages.partition_point(stage => stage.accessible.get(Int(room)) != true)
}

// The number of chests that this stage has access to, in a list that has those first.
fn Stage.count_early(self, dungeon: Dungeon, chests: [ChestId]) -> Size {
  claim result <= chests.size
  claim if @opens_a_prefix(dungeon, chests) {
    every at, chest in chests { has_chest(@accessible, dungeon, chest) == (at < result) }
  }

  chests.partition_point(chest => @accessible[Int(dungeon.chests[chest])])
}

// The loose keys, beginning with the one whose door is nearest the goal. The search takes equally
// promising keys from the end, so it opens that door late.
fn keys_from_goal(dungeon: Dungeon) -> List<KeyId> {
  claim are_loose_keys(result, dungeon)

  var keys = Set<KeyId>()
  for room in graph.reachable(
    [dungeon.goal],
    from => dungeon.doors.out_of(from).map(door => door.to),
  ) {
    keys.extend(dungeon.doors.out_of(room).filter_map(door => door.key))
  }

  keys.extend(dungeon.loose_keys())  // This adds any key whose doors aren't joined to the goal.
  keys.keys().filter(key => dungeon.keys[key].pin is none)
}
