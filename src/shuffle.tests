import sim
import tasks
import ./model
import ./old_module { Deal, OldDungeon, OldModule, Verdict }
import ./samples

test "the shuffle solves a small dungeon if anything does" (seed: u32) {
  dungeon = samples.small(seed)
  solutions = model.solutions(dungeon)
  match until_solvable(dungeon, seed, 100_000).plan {
    some(plan) => expect solutions.has(plan.placement.chests)
    none => expect solutions.is_empty()
  }
}

test "the shuffle needs exactly the tests that it reports" {
  dungeon = samples.parsed(samples.corridor(5))
  solved = until_solvable(dungeon, 1, 100_000)
  expect solved.plan is not none and until_solvable(dungeon, 1, solved.tests) == solved
  expect until_solvable(dungeon, 1, solved.tests - 1)
    == Shuffled { plan: none, tests: solved.tests - 1 }
}

// Only one of the 24 deals finishes this corridor, so a fair shuffle takes 24 tests on average.
test "the shuffle is fair" {
  dungeon = samples.parsed(samples.corridor(4))
  var tests = 0
  for seed in 0..1000 { tests += until_solvable(dungeon, u32(seed), 100_000).tests }
  expect 22_000 <= tests <= 26_000
}

test "a wrong answer from the C module stops the program" {
  dungeon = samples.parsed(samples.corridor(2) + "pin k1 r0")

  // These lose a key, share a chest, move the pin, and put a key behind its own door.
  wrong: List<List<Int>> = [[0], [2, 2], [0, 1], [1, 2]]
  verdict = Verdict { can_finish: true, reached: [true, true, true] }
  OldDungeon.shuffle.answer_next(Deal { key_chests: wrong[each(0..4)], verdict, tests: 1 })
  sim.allow_panics(1)
  expect tasks.isolated(() => until_solvable(dungeon, 1, 9)) fails tasks.StopReport { .. }
}
