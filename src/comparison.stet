// Runs the old method and the new one on the same dungeon.
import ./backward { Impossible, is_impossible }
import ./dungeon { Dungeon }
import ./exchange
import ./old_module { OldDungeon }
import ./plan { Plan, Target }
import ./shuffle { Shuffled }
import ./tester { OutOfTests, TestLimit, Tester, has_been_right }
import ./walkthrough

pub data Searched {
  plan: Plan,
  tests_to_place: Int,
  tests_to_exchange: Int,
  is_based_on_old: Bool,  // The search didn't match the old placement, so it carried on from there.
}

pub data Comparison { shuffled: Shuffled, searched: Searched }

pub spec fn Comparison.is_sound(self, dungeon: Dungeon) -> Bool {
  @shuffled.is_sound(dungeon) and @searched.plan.is_sound(dungeon)
}

// **The result is never further from the target than a successful old placement.**
pub spec fn Comparison.is_no_worse(self, target: Int) -> Bool {
  if @shuffled.outcome is :finished(old_plan) {
    (@searched.plan.walkthrough.backtracking - target).abs()
      <= (old_plan.walkthrough.backtracking - target).abs()
  }
}

// The old shuffle was run in full, and this is what it gave.
spec fn shuffle_gave(plan: Plan?, dungeon: Dungeon, seed: u32, max_tests: Int) -> Bool {
  any shuffle.until_solvable(its_dungeon, its_seed, its_limit) returned shuffled {
    identical(its_dungeon, dungeon)
      and its_seed == seed
      and its_limit == max_tests
      and shuffled.plan() == plan
  }
}

// The backward search ended with this many tests used, whether or not they had run out.
spec fn placing_took(tests: Int) -> Bool {
  (any backward.place(_, tester) returned _ { tester.tests == tests })
    or any backward.place(_, tester) failed _ { tester.tests == tests }
}

// Fails with OutOfTests only if neither method found a placement.
pub fn compare(dungeon: Dungeon, target: Target, seed: u32, max_tests: TestLimit) -> Comparison {
  claim if succeeds { result.is_sound(dungeon) and result.is_no_worse(target) }
  claim if succeeds {
    shuffle_gave(result.shuffled.plan(), dungeon, seed, max_tests)
  }

  // **The counts of tests are the true ones.** The old method's is the one that the C code gave.
  claim if succeeds {
    searched = result.searched
    searched.tests_to_place + searched.tests_to_exchange == OldDungeon.test.calls.size <= max_tests
  }

  claim if succeeds { placing_took(result.searched.tests_to_place) }
  claim if succeeds {
    any OldDungeon.shuffle returned deal { deal.tests == result.shuffled.tests }
  }

  // It doesn't give up while there are tests left.
  claim if fails OutOfTests(_) { OldDungeon.test.calls.size == max_tests }

  // Keys that the backward search has placed are never thrown away.
  claim if fails { backward.place failed _ }

  // **There's a result whenever the old shuffle would find one.** A refusal comes before the
  // shuffle has run, but then there's no plan for it to find.
  claim if fails {
    fails Impossible or shuffle_gave(none, dungeon, seed, max_tests)
  }

  claim if fails Impossible and has_been_right(dungeon) {
    is_impossible(dungeon) and every plan: Plan { not plan.is_sound(dungeon) }
  } by {
    has_no_plan(dungeon)
  }

  var tester = Tester(dungeon, max_tests)
  placed: Plan? = some(backward.place(dungeon, edit tester)) catch OutOfTests(_) { none }
  tests_to_place = tester.tests
  var best: Plan? = none
  if placed is some(plan) {
    best = exchange.approach(dungeon, target, plan, seed, edit tester)
  }

  shuffled = shuffle.until_solvable(dungeon, seed, max_tests)
  var is_based_on_old = false
  if shuffled.outcome is :finished(old_plan) and is_closer(old_plan, best, target) {
    best = exchange.approach(dungeon, target, old_plan, seed, edit tester)
    is_based_on_old = true
  }

  plan = best else fail OutOfTests {}
  tests_to_exchange = tester.tests - tests_to_place
  Comparison {
    shuffled,
    searched: Searched { plan, tests_to_place, tests_to_exchange, is_based_on_old },
  }
}

proof fn has_no_plan(dungeon: Dungeon) {
  claim every plan: Plan {
    if plan.is_sound(dungeon) { not is_impossible(dungeon) }
  } by {
    walkthrough.needs_a_way_through(dungeon, plan.placement.key_rooms(dungeon), plan.walkthrough)
  }
}

fn is_closer(plan: Plan, rival: Plan?, target: Target) -> Bool {
  other = rival else return true
  plan.distance_from(target) < other.distance_from(target)
}
