// Runs the old method and the new one on the same dungeon.
import ./backward
import ./dungeon { Dungeon }
import ./exchange
import ./plan { Plan, Target }
import ./shuffle { Shuffled }
import ./tester { OutOfTests, TestLimit, Tester }

pub data Searched {
  plan: Plan,
  tests_to_place: Int,
  tests_to_exchange: Int,
  is_based_on_old: Bool,  // The search didn't match the old placement, so it carried on from there.
}

pub data Comparison { shuffled: Shuffled, searched: Searched }

pub spec fn Comparison.is_sound(self, dungeon: Dungeon) -> Bool {
  @shuffled.is_sound(dungeon) and @searched.plan.is_sound(dungeon)
}

// **The result is never further from the target than a successful old placement.**
pub spec fn Comparison.is_no_worse(self, target: Int) -> Bool {
  if @shuffled.plan is some(old_plan) {
    (@searched.plan.walkthrough.backtracking - target).abs()
      <= (old_plan.walkthrough.backtracking - target).abs()
  }
}

// Fails with OutOfTests only if neither method found a placement.
pub fn compare(dungeon: Dungeon, target: Target, seed: u32, max_tests: TestLimit) -> Comparison {
  claim if succeeds { result.is_sound(dungeon) and result.is_no_worse(target) }

  var tester = Tester(dungeon, max_tests)
  placed: Plan? = some(backward.place(dungeon, edit tester)) catch OutOfTests(_) { none }
  tests_to_place = tester.tests
  var best: Plan? = none
  if placed is some(plan) {
    best = exchange.approach(dungeon, target, plan, seed, edit tester)
  }

  shuffled = shuffle.until_solvable(dungeon, seed, max_tests)
  var is_based_on_old = false
  if shuffled.plan is some(old_plan) and is_closer(old_plan, best, target) {
    best = exchange.approach(dungeon, target, old_plan, seed, edit tester)
    is_based_on_old = true
  }

  plan = best else fail OutOfTests {}
  tests_to_exchange = tester.tests - tests_to_place
  Comparison {
    shuffled,
    searched: Searched { plan, tests_to_place, tests_to_exchange, is_based_on_old },
  }
}

fn is_closer(plan: Plan, rival: Plan?, target: Target) -> Bool {
  other = rival else return true
  plan.distance_from(target) < other.distance_from(target)
}
