import sim
import tasks
import ./model
import ./samples

fn placed(text: Str) -> (Plan, Int) {
  dungeon = samples.parsed(text)
  var tester = Tester(dungeon, 10_000)
  plan = place(dungeon, edit tester)
  (plan, tester.tests)
}

test "a dungeon is refused only if no placement finishes it" {
  has_visits = each(false, true)
  var refused = 0, revised = 0
  for seed in 0..2000 {
    text = samples.with_visits_if(has_visits, samples.small_text(u32(seed)), u32(seed))
    dungeon = samples.parsed(text)
    solutions = model.solutions(dungeon)
    (plan, tests) = placed(text) catch Impossible(_) {
      expect solutions.is_empty()
      refused += 1
      continue
    }

    expect solutions.has(plan.placement.chests)
    if tests > dungeon.loose_keys().size + 3 { revised += 1 }
  }

  expect refused > 0 and revised > 0  // The samples reach the hard cases.
}

test "with up to nine keys and no chest to spare, it refuses just the dungeons that a model does" {
  has_visits = each(false, true)
  var refused = 0, placed_with_many = 0
  for seed in 0..400 {
    text = samples.with_visits_if(has_visits, samples.scarce_text(u32(seed)), u32(seed))
    dungeon = samples.parsed(text)
    if dungeon.free_chests().size > dungeon.loose_keys().size { continue }  // It has no loose keys.
    has_many = dungeon.loose_keys().size > 4
    (plan, _) = placed(text) catch Impossible(_) {
      expect not model.has_solution(dungeon)
      refused += Int(has_many)
      continue
    }

    expect model.has_solution(dungeon) and model.can_finish(dungeon, plan.placement.rooms(dungeon))
    placed_with_many += Int(has_many)
  }

  expect refused > 20 and placed_with_many > 20
}

// The search guesses that one key will open this vault, but it takes two.
const decoy = """
  door r0 left oak
  door r0 right ash
  door right vault jade
  pin jade left
  chest vault
  chest vault
  """

test "a dungeon that's built around a solution is never refused" {
  var revised = 0
  for seed in 0..400 {
    plain = samples.solvable_text(u32(seed), 5 + seed % 16)
    for text in [plain, plain + decoy] {
      (plan, tests) = placed(text)
      dungeon = samples.parsed(text)
      expect Placement.checked(dungeon, plan.placement.chests) is not none
      expect model.can_finish(dungeon, plan.placement.rooms(dungeon))
      if tests > dungeon.loose_keys().size + 3 { revised += 1 }
    }
  }

  expect revised > 100  // The search had to back out of dead ends.
}

// Moves one of the vault's chests to the goal, so that opening it is a loss.
fn with_poor_decoy(text: Str) -> Text {
  dungeon = samples.parsed(text + decoy)
  "{text}{decoy.trim_suffix("vault")}{dungeon.rooms[dungeon.goal]}\n"
}

test "cells that repay their keys don't multiply the cost of a wrong guess, wherever they are" {
  var revised = 0
  for number in 0..200 {
    seed = u32(number)
    plain = with_poor_decoy(samples.solvable_text(seed, 3 + number % 6))
    rooms = samples.parsed(plain).rooms
    doorways = [rooms, ["r0"], ["right"], [rooms[number % rooms.size]]][number / 50]
    text = samples.in_any_order(samples.with_cells(plain, seed, doorways, 30), seed)
    (plan, tests) = placed(text)
    dungeon = samples.parsed(text)
    expect tests < 2000 and model.can_finish(dungeon, plan.placement.rooms(dungeon))
    if tests > dungeon.loose_keys().size + 3 { revised += 1 }
  }

  expect revised > 50  // The search had to back out of dead ends.
}

test "the order of a dungeon's lines doesn't make the search give up" (seed: u32) {
  text = samples.guarded_vault().replace("chest gate\n", "")
  expect placed(samples.in_any_order(text, seed)).1 < 200
}

test "with no loops, pins or shared keys, scarce chests cost no extra tests" (seed: u32) {
  (plan, tests) = placed(samples.branching_text(seed, each(12, 60), tangle: 0.0))
  expect tests <= plan.placement.chests.size + 3
}

test "with loops, pins and shared keys, placing leaves most tests for exchanging" {
  var revised = 0
  for seed in 0..400 {
    text = samples.branching_text(u32(seed), 20 + seed % 41, tangle: 0.15)
    (plan, tests) = placed(text)
    dungeon = samples.parsed(text)
    expect tests < 5000 and model.can_finish(dungeon, plan.placement.rooms(dungeon))
    if tests > dungeon.loose_keys().size + 3 { revised += 1 }
  }

  expect revised > 0  // The search had to back out of dead ends.
}

test "required rooms cost no extra tests in such dungeons without loops, pins or shared keys" {
  chance = each(0.1, 0.5, 1.0)
  for number in 0..200 {
    seed = u32(number)
    plain = samples.branching_text(seed, 12 + number % 49, tangle: 0.0)
    (plan, tests) = placed(samples.with_early_visits(plain, seed, chance))
    expect tests <= plan.placement.chests.size + 3
  }
}

test "a few required rooms rarely cost extra tests with loops, pins and shared keys" {
  var revised = 0
  for number in 0..200 {
    seed = u32(number)
    plain = samples.branching_text(seed, 20 + number % 41, tangle: 0.15)
    text = samples.with_early_visits(plain, seed, 0.1)
    (plan, tests) = placed(text)
    dungeon = samples.parsed(text)
    expect model.can_finish(dungeon, plan.placement.rooms(dungeon))
    if tests > dungeon.loose_keys().size + 3 { revised += 1 }
  }

  expect revised < 20
}

// Each vault would repay its three keys, but there are only chests for the crypt's and the goal's.
test "a detour that can't be afforded doesn't hold up a required room" {
  var text = samples.corridor(1) + "door r0 crypt bone\nvisit crypt\nchest r0\nchest r0\n"
  for (from, vault) in [("crypt", "a"), ("r0", "b")] {
    text.add("door {from} {vault}1 {vault}1\ndoor {vault}1 {vault}2 {vault}2\n")
    text.add("door {vault}2 {vault}3 {vault}3\n" + "chest {vault}3\n".repeat(4))
  }

  (plan, tests) = placed(text)
  expect plan.out_of_reach.size == 6 and tests == 2 + 3
}

test "with a chest in each room, it takes a test for each key and three more" (seed: u32) {
  plain = samples.winding_text(seed, 40)
  text = samples.with_early_visits(plain, seed, each(0.0, 0.2, 1.0))
  (plan, tests) = placed(text)
  expect tests == plan.placement.chests.size + 3

  // No key is locked away. One may still lie past the goal, until exchanging brings it back.
  dungeon = samples.parsed(text)
  key_rooms = plan.placement.rooms(dungeon)
  expect model.accessible(dungeon, key_rooms.map(room => some(room))).has_all(Set.of(key_rooms))
}

test "a corridor gets the only placement that finishes it" {
  expect placed(samples.corridor(50)).0.placement.chests == List.filled_by(50, at => ChestId(at))
}

test "a key that isn't needed goes out of reach if there's nowhere else" {
  (plan, _) =
    placed("start a\ngoal z\ndoor a z red\ndoor a b blue\ndoor z c jade\nchest a\nchest c\nchest c")
  expect plan.out_of_reach == [KeyId(1), KeyId(2)]
}

test "the key to a required room comes before the goal, though the goal's is needed too" {
  drawing = "start a\ngoal z\ndoor a z gold\ndoor a b red\nchest a\nchest z\nchest b\nvisit b"
  (plan, tests) = placed(drawing)
  expect plan.placement.chests == [ChestId(2), ChestId(0)] and tests == 2 + 3
}

test "each kind of impossible dungeon gets its reason" {
  corridor = samples.corridor(2)
  expect placed("{corridor}chest r0") fails Impossible.too_few_chests
  expect placed("{corridor}pin k0 r1") fails Impossible.blocked_by_pins
  expect placed("{corridor}chest r1\nchest r1") fails Impossible.chests_too_late
}

test "a required room that's beyond the goal or cut off by pins is named" {
  hall = "start a\ngoal z\ndoor a z\ndoor a near\ndoor z far\ndoor a b red\nvisit near\n"
  expect placed("{hall}visit far") fails Impossible.beyond_goal("far")
  expect placed("start a\ngoal a\ndoor a b\nvisit b") fails Impossible.beyond_goal("b")
  expect placed("{hall}visit b\npin red {each("b", "z", "far")}") fails Impossible.cut_off_by_pins(
    "b"
  )

  // A locked way round is enough to put a room before the goal.
  expect placed("{hall}visit far\ndoor b far blue").1 == 2 + 3
  expect placed("{hall}visit far\ndoor b far blue\npin blue z") fails Impossible.cut_off_by_pins(
    "far"
  )
}

test "the reason for a refusal is true, and the chests aren't blamed for a room or a pin" {
  var named = 0
  for seed in 0..2000 {
    text = samples.with_visits(samples.small_text(u32(seed)), u32(seed))
    dungeon = samples.parsed(text)
    beyond = model.beyond_goal(dungeon)
    given =
      dungeon.keys.map(key => some(key.pin.map(chest => dungeon.chests[chest]) else dungeon.start))
    accessible = model.accessible(dungeon, given)
    cut_off = dungeon.required.filter(room => not accessible.has(room))
    _ = placed(text) catch Impossible(why) {
      expect match why {
        :too_few_chests => dungeon.keys.size > dungeon.chests.size
        :beyond_goal(name) => cut_off.any(room => dungeon.rooms[room] == name and beyond.has(room))
        :cut_off_by_pins(name) =>
          cut_off.any(room => dungeon.rooms[room] == name and not beyond.has(room))
        :blocked_by_pins => cut_off.is_empty() and not accessible.has(dungeon.goal)
        :chests_too_late => cut_off.is_empty() and accessible.has(dungeon.goal)
      }

      named += Int(why is :cut_off_by_pins(_))
      continue
    }
  }

  expect named > 20
}

test "a start with no chest is noticed without rearranging the other keys" {
  var text = samples.corridor(30)
  for room in 1..30 { text.add("chest r{room}\nchest r{room}\n") }
  expect placed(text) fails Impossible.chests_too_late
}

test "the search passes over closets that would use up the only chest" {
  var text =
    "start hall\ngoal exit\ndoor hall store red\ndoor store exit blue\nchest hall\nchest store\n"
  for closet in 0..20 {
    text.add("door hall closet{closet} k{closet}\nchest store\n")
  }

  (plan, tests) = placed(text)
  expect plan.placement.chests[0] == ChestId(0) and plan.out_of_reach.is_empty()
  expect tests == 22 + 3
}

test "the search backs out of a wrong guess" {
  (plan, tests) = placed("{samples.corridor(1)}chest r0\n{decoy}")
  expect plan.placement.chests[0] == ChestId(0)
  expect tests == 1 + 3 + 1  // It opens the goal with one key, after trying the vault with another.
}

// The side door seems to repay its key, but the red one leads to the same chest.
test "a full search finds what the quick one skipped" {
  doors = "door a store side\ndoor a store red\ndoor store b red\ndoor b z gold\n"
  (plan, tests) = placed("start a\ngoal z\n{doors}chest a\nchest store\nchest z")
  expect plan.placement.chests == [ChestId(2), ChestId(0), ChestId(1)]
  expect tests == 3 + (3 + 3) + 2  // The quick search takes three, and the dead end two more.
}

test "a wrong answer from the C tester stops the program" {
  nowhere = Verdict { can_finish: false, accessible: [true, false] }
  everywhere = Verdict { can_finish: true, accessible: [true, true] }

  // In the first, it rejects a good placement. In the second, it passes a key behind its own door.
  (chest, answers) = each(
    ("r0", [everywhere, nowhere, everywhere, nowhere]),
    ("r1", [everywhere, everywhere, everywhere, everywhere]),
  )

  for answer in answers { OldDungeon.test.answer_next(answer) }
  sim.allow_panics(1)
  expect tasks.isolated(() => placed("{samples.corridor(1)}chest {chest}")) fails tasks.StopReport {
    ..,
  }
}
