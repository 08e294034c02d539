import ./backward
import ./model
import ./player
import ./samples

fn tuned(dungeon: Dungeon, target: Target, max_tests: Size = 10_000, seed: u32 = 1) -> (Plan, Int) {
  var tester = Tester(dungeon, max_tests)
  first = backward.place(dungeon, edit tester)
  best = approach(dungeon, target, first, seed, edit tester)
  (best, tester.tests)
}

// The backtracking of each placement that leaves every key in reach.
fn possible_backtracking(dungeon: Dungeon) -> List<Size> {
  model.solutions(dungeon).filter_map(chests => {
    key_rooms = chests.map(chest => dungeon.chests[chest])
    if not model.out_of_reach(dungeon, key_rooms).is_empty() { return none }
    player.play(dungeon, key_rooms)?.backtracking
  })
}

test "on small dungeons, it gets as close as trying every placement does" {
  has_visits = each(false, true)
  for seed in 0..200 {
    dungeon = samples.small(u32(seed), has_visits)
    target = seed % 6
    closest =
      possible_backtracking(dungeon).map(amount => (amount - target).abs()).min() else continue
    (plan, _) = tuned(dungeon, target)
    expect plan.distance_from(target) <= closest
    expect plan.out_of_reach == model.out_of_reach(dungeon, plan.placement.rooms(dungeon))
  }
}

test "it meets low and high targets in a larger dungeon" {
  target = each(5, 30, 60)
  (plan, _) = tuned(samples.parsed(samples.winding_text(1, 40)), target)
  expect plan.walkthrough.backtracking == target and plan.out_of_reach.is_empty()
}

test "a corridor of twenty closets meets each low target with every seed" {
  (corridor, target) = (samples.parsed(samples.closeted_corridor(20)), each(0..=2))
  for seed in 1..=100 {
    expect tuned(corridor, target, seed: u32(seed)).0.walkthrough.backtracking == target
  }
}

test "a corridor meets each low target that's possible, however it's drawn" {
  (target, is_shuffled) = (each(0..=2), each(false, true))
  for number in 0..100 {
    seed = u32(number)
    var text = samples.rambling_corridor(seed, max(1 + number % 20, target))
    if is_shuffled { text = samples.in_any_order(text, seed) }
    (plan, _) = tuned(samples.parsed(text), target, seed: seed)
    expect plan.walkthrough.backtracking == target and plan.out_of_reach.is_empty()
  }
}

test "it stops at the target, at the limit, or when it makes no progress" {
  corridor = samples.parsed(samples.corridor(3))
  expect tuned(corridor, 0).1 == 6  // These all went into placing the keys.
  expect tuned(corridor, 1, max_tests: 20).1 == 20
  expect tuned(corridor, Int.max_value()).1 <= 6 + draws_per_exchange * 3 * 3
}

test "a dungeon with no loose keys has nothing to exchange" {
  expect tuned(samples.parsed(samples.corridor(1) + "pin k0 r0"), 9).1 == 3
}

test "it brings back the keys that placing left past the goal" {
  var stranding = 0
  for seed in 0..60 {
    text = samples.winding_text(u32(seed), 40).replace("goal r39", "goal r20")
    dungeon = samples.parsed(text)
    var tester = Tester(dungeon, 10_000)
    first = backward.place(dungeon, edit tester)
    best = approach(dungeon, first.walkthrough.backtracking, first, 1, edit tester)
    expect best.out_of_reach.is_empty()
    stranding += Int(not first.out_of_reach.is_empty())
  }

  expect stranding > 10
}
