import ./old_module { OldDungeon }
import ./samples

test "the new method's tests are its calls of the C tester" {
  searched = compare(samples.parsed(samples.castle), each(0, 9, 99), 1, each(3, 20, 500)).searched
  expect searched.tests_to_place + searched.tests_to_exchange == OldDungeon.test.calls.size
}

test "the new method solves a corridor that defeats the old one" {
  comparison = compare(samples.parsed(samples.corridor(20)), 0, 1, 10_000)
  expect comparison.shuffled == Shuffled { outcome: :out_of_tests, tests: 10_000 }
  expect comparison.searched.tests_to_place == backward.tests_to_place(keys: 20)
    and not comparison.searched.is_based_on_old
}

// With 7 tests the search can place the castle's keys but not exchange them, and with 2 it can do
// neither.
test "a lucky shuffle is kept when the search has too few tests to match it" {
  comparison = compare(samples.parsed(samples.castle), 4, 1, each(2, 7))
  expect comparison.searched.is_based_on_old
    and comparison.searched.plan == comparison.shuffled.plan()
}

test "running out of tests isn't reported as an impossible dungeon" {
  expect compare(samples.parsed(samples.corridor(20)), 0, 1, 22) fails OutOfTests {}
}

test "there's a result whenever the old shuffle finds one, however few tests are allowed" {
  var shuffled = 0
  for seed in 0..300 {
    dungeon = samples.parsed(samples.scarce_text(u32(seed)))
    max_tests = [1, 2, 5, 12, 100][seed % 5]
    alone = shuffle.until_solvable(dungeon, u32(seed), max_tests)
    if alone.plan() is none { continue }
    expect compare(dungeon, 3, u32(seed), max_tests).shuffled == alone
    shuffled += 1
  }

  expect shuffled > 100
}

// The hall has two chests, and there are two locks on the way out. A key to the bare room mustn't
// take one of those chests, but each side room gives back the chest that its key uses.
test "a hall with many side rooms leaves tests for exchanging" {
  var text = "start hall\ngoal exit\ndoor hall gate red\ndoor gate exit blue\n"
  for side in 0..16 { text.add("door hall side{side} k{side}\nchest side{side}\n") }
  text.add("door hall bare jade\nchest hall\nchest hall\nchest exit\n")

  // The side rooms are nearer than the exit, so a player who can open them all enters them all.
  searched = compare(samples.parsed(text), 16, 1, 10_000).searched
  expect searched.plan.walkthrough.backtracking == 16 and not searched.is_based_on_old
  expect searched.plan.out_of_reach.is_empty()
    and searched.tests_to_place == backward.tests_to_place(keys: 19)
}

test "five locks among twenty closets don't defeat the new method" {
  var text = samples.corridor(5) + "chest r0\n".repeat(5)
  for closet in 0..20 { text.add("door r0 closet{closet} c{closet}\nchest r5\n") }

  expect compare(samples.parsed(text), 0, 1, 10_000).searched.plan.walkthrough.backtracking == 0
}
