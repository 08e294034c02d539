import sim
import tasks
import ./model
import ./old_module { Deal, OldDungeon, OldModule }
import ./samples

test "the shuffle solves a small dungeon if anything does" (seed: u32) {
  dungeon = samples.small(seed)
  solutions = model.solutions(dungeon)
  match until_solvable(dungeon, seed, 100_000).plan() {
    some(plan) => expect solutions.has(plan.placement.chests)
    none => expect solutions.is_empty()
  }
}

test "required rooms change neither the shuffle's placement nor its count" {
  var set_aside = 0
  for number in 0..300 {
    seed = u32(number)
    text = samples.tangled_text(seed)
    dungeon = samples.parsed(samples.with_visits(text, seed))
    (plain, shuffled) =
      (until_solvable(samples.parsed(text), seed, 5), until_solvable(dungeon, seed, 5))
    expect shuffled.tests == plain.tests
    (placement, out_of_reach) = match shuffled.outcome {
      :finished(plan) => (plan.placement, plan.out_of_reach)
      :cut_off(cut_off) => (cut_off.placement, cut_off.out_of_reach)
      :out_of_tests => {
        expect plain.outcome is :out_of_tests
        continue
      }
    }

    expect plain.plan()?.placement == placement and plain.plan()?.out_of_reach == out_of_reach
    expect (shuffled.outcome is :finished(_)) == model.can_finish(dungeon, placement.rooms(dungeon))
    set_aside += Int(shuffled.outcome is :cut_off(_))
  }

  expect set_aside > 20
}

test "the shuffle needs exactly the tests that it reports" {
  dungeon = samples.parsed(samples.corridor(5))
  solved = until_solvable(dungeon, 1, 100_000)
  expect solved.plan() is not none and until_solvable(dungeon, 1, solved.tests) == solved
  expect until_solvable(dungeon, 1, solved.tests - 1)
    == Shuffled { outcome: :out_of_tests, tests: solved.tests - 1 }
}

// Only one of the 24 deals finishes this corridor, so a fair shuffle takes 24 tests on average.
test "the shuffle is fair" {
  dungeon = samples.parsed(samples.corridor(4))
  var tests = 0
  for seed in 0..1000 { tests += until_solvable(dungeon, u32(seed), 100_000).tests }
  expect 22_000 <= tests <= 26_000
}

test "a wrong answer from the C module stops the program" {
  dungeon = samples.parsed(samples.corridor(2) + "pin k1 r0")

  // These lose a key, share a chest, move the pin, and put a key behind its own door.
  wrong: List<List<Int>> = [[0], [2, 2], [0, 1], [1, 2]]
  OldDungeon.shuffle.answer_next(Deal { key_chests: wrong[each(0..4)], has_passed: true, tests: 1 })
  sim.allow_panics(1)
  expect tasks.isolated(() => until_solvable(dungeon, 1, 9)) fails tasks.StopReport { .. }
}
