import sim
import tasks
import ./model
import ./samples

// With no wrong guess, placing takes a test for each key that it puts in order, and three more: one
// for a player who has every key, one for a player who has none, and one for the placement.
pub fn tests_to_place(keys: Int) -> Int { keys + 3 }

data Placed { dungeon: Dungeon, plan: Plan, tests: Int }

fn Placed.of(dungeon: Dungeon) -> Placed {
  var tester = Tester(dungeon, 10_000)
  plan = place(dungeon, edit tester)
  Placed { dungeon, plan, tests: tester.tests }
}

fn place_text(text: Str) -> Placed { Placed.of(samples.parsed(text)) }

fn Placed.key_rooms(self) -> List<RoomId> { @plan.placement.rooms(@dungeon) }
fn Placed.finishes_in_model(self) -> Bool { model.can_finish(@dungeon, @key_rooms()) }

// Only backing out of a dead end can cost these.
fn Placed.has_extra_tests(self) -> Bool { @tests > tests_to_place(@dungeon.loose_keys().size) }

// The search guesses that one key will open this vault, but it takes two.
const decoy = "door r0 left oak\ndoor r0 right ash\ndoor right vault jade\npin jade left\n"

fn with_decoy(text: Str) -> Text { "{text}{decoy}chest vault\nchest vault\n" }

// One of the chests is in the goal's room, so opening the vault is a loss.
fn with_poor_decoy(text: Str) -> Text {
  dungeon = samples.parsed(text)
  "{text}{decoy}chest vault\nchest {dungeon.rooms[dungeon.goal]}\n"
}

test "a dungeon is refused only if no placement finishes it" {
  has_visits = each(false, true)
  var refused = 0, revised = 0
  for seed in 0..2000 {
    dungeon = samples.small(u32(seed), has_visits)
    solutions = model.solutions(dungeon)
    placed = Placed.of(dungeon) catch Impossible(_) {
      expect solutions.is_empty()
      refused += 1
      continue
    }

    expect solutions.has(placed.plan.placement.chests)
    if placed.has_extra_tests() { revised += 1 }
  }

  expect refused > 0 and revised > 0  // The samples reach the hard cases.
}

test "with up to nine keys and no chest to spare, it refuses just the dungeons that a model does" {
  has_visits = each(false, true)
  var refused = 0, placed_with_many = 0
  for seed in 0..400 {
    text = samples.with_visits_if(has_visits, samples.scarce_text(u32(seed)), u32(seed))
    dungeon = samples.parsed(text)
    if dungeon.free_chests().size > dungeon.loose_keys().size { continue }  // It has no loose keys.
    has_many = dungeon.loose_keys().size > 4
    placed = Placed.of(dungeon) catch Impossible(_) {
      expect not model.has_solution(dungeon)
      refused += Int(has_many)
      continue
    }

    expect model.has_solution(dungeon) and placed.finishes_in_model()
    placed_with_many += Int(has_many)
  }

  expect refused > 20 and placed_with_many > 20
}

test "a dungeon that's built around a solution is never refused" {
  var revised = 0
  for seed in 0..400 {
    plain = samples.solvable_text(u32(seed), 5 + seed % 16)
    for text in [plain, with_decoy(plain)] {
      placed = place_text(text)
      expect Placement.checked(placed.dungeon, placed.plan.placement.chests) is not none
      expect placed.finishes_in_model()
      if placed.has_extra_tests() { revised += 1 }
    }
  }

  expect revised > 100  // The search had to back out of dead ends.
}

test "cells that repay their keys don't multiply the cost of a wrong guess, wherever they are" {
  var revised = 0
  for number in 0..200 {
    seed = u32(number)
    plain = with_poor_decoy(samples.solvable_text(seed, 3 + number % 6))
    rooms = samples.parsed(plain).rooms
    doorways = [rooms, ["r0"], ["right"], [rooms[number % rooms.size]]][number / 50]
    text = samples.in_any_order(samples.with_cells(plain, seed, doorways, 30), seed)
    placed = place_text(text)
    expect placed.tests < 2000 and placed.finishes_in_model()
    if placed.has_extra_tests() { revised += 1 }
  }

  expect revised > 50  // The search had to back out of dead ends.
}

test "the order of a dungeon's lines doesn't make the search give up" (seed: u32) {
  text = samples.guarded_vault().replace("chest gate\n", "")
  expect place_text(samples.in_any_order(text, seed)).tests < 200
}

test "with no loops, pins or shared keys, scarce chests cost no extra tests" (seed: u32) {
  placed = place_text(samples.branching_text(seed, each(12, 60), tangle: 0.0))
  expect not placed.has_extra_tests()
}

test "with loops, pins and shared keys, placing leaves most tests for exchanging" {
  var revised = 0
  for seed in 0..400 {
    text = samples.branching_text(u32(seed), 20 + seed % 41, tangle: 0.15)
    placed = place_text(text)
    expect placed.tests < 5000 and placed.finishes_in_model()
    if placed.has_extra_tests() { revised += 1 }
  }

  expect revised > 0  // The search had to back out of dead ends.
}

test "required rooms cost no extra tests in such dungeons without loops, pins or shared keys" {
  chance = each(0.1, 0.5, 1.0)
  for number in 0..200 {
    seed = u32(number)
    plain = samples.branching_text(seed, 12 + number % 49, tangle: 0.0)
    placed = place_text(samples.with_early_visits(plain, seed, chance))
    expect not placed.has_extra_tests()
  }
}

test "a few required rooms rarely cost extra tests with loops, pins and shared keys" {
  var revised = 0
  for number in 0..200 {
    seed = u32(number)
    plain = samples.branching_text(seed, 20 + number % 41, tangle: 0.15)
    text = samples.with_early_visits(plain, seed, 0.1)
    placed = place_text(text)
    expect placed.finishes_in_model()
    if placed.has_extra_tests() { revised += 1 }
  }

  expect revised < 20
}

// Each vault would repay its three keys, but there are only chests for the crypt's and the goal's.
test "a detour that can't be afforded doesn't hold up a required room" {
  var text = samples.corridor(1) + "door r0 crypt bone\nvisit crypt\nchest r0\nchest r0\n"
  for (from, vault) in [("crypt", "a"), ("r0", "b")] {
    text.add("door {from} {vault}1 {vault}1\ndoor {vault}1 {vault}2 {vault}2\n")
    text.add("door {vault}2 {vault}3 {vault}3\n" + "chest {vault}3\n".repeat(4))
  }

  placed = place_text(text)
  expect placed.plan.out_of_reach.size == 6 and placed.tests == tests_to_place(keys: 2)
}

test "with a chest in each room, it takes a test for each key and three more" (seed: u32) {
  plain = samples.winding_text(seed, 40)
  text = samples.with_early_visits(plain, seed, each(0.0, 0.2, 1.0))
  placed = place_text(text)
  expect placed.tests == tests_to_place(placed.dungeon.keys.size)

  // No key is locked away. One may still lie past the goal, until exchanging brings it back.
  key_rooms = placed.key_rooms()
  expect model.accessible(placed.dungeon, key_rooms.map(room => some(room)))
    .has_all(Set.of(key_rooms))
}

test "a corridor gets the only placement that finishes it" {
  expect place_text(samples.corridor(50)).plan.placement.chests
    == List.filled_by(50, at => ChestId(at))
}

test "a key that isn't needed goes out of reach if there's nowhere else" {
  doors = "door a z red\ndoor a b blue\ndoor z c jade\n"
  placed = place_text("start a\ngoal z\n{doors}chest a\nchest c\nchest c")
  expect placed.plan.out_of_reach == [KeyId(1), KeyId(2)]
}

test "the key to a required room comes before the goal, though the goal's is needed too" {
  drawing = "start a\ngoal z\ndoor a z gold\ndoor a b red\nchest a\nchest z\nchest b\nvisit b"
  placed = place_text(drawing)
  expect placed.plan.placement.chests == [ChestId(2), ChestId(0)]
    and placed.tests == tests_to_place(keys: 2)
}

test "each kind of impossible dungeon gets its reason" {
  corridor = samples.corridor(2)
  expect place_text("{corridor}chest r0") fails Impossible.too_few_chests
  expect place_text("{corridor}pin k0 r1") fails Impossible.blocked_by_pins
  expect place_text("{corridor}chest r1\nchest r1") fails Impossible.chests_too_late
}

test "a required room that's beyond the goal or cut off by pins is named" {
  hall = "start a\ngoal z\ndoor a z\ndoor a near\ndoor z far\ndoor a b red\nvisit near\n"
  expect place_text("{hall}visit far") fails Impossible.beyond_goal("far")
  expect place_text("start a\ngoal a\ndoor a b\nvisit b") fails Impossible.beyond_goal("b")

  pinned = "{hall}visit b\npin red {each("b", "z", "far")}"
  expect place_text(pinned) fails Impossible.cut_off_by_pins("b")

  // A locked way round is enough to put a room before the goal.
  way_round = "{hall}visit far\ndoor b far blue\n"
  expect place_text(way_round).tests == tests_to_place(keys: 2)
  expect place_text("{way_round}pin blue z") fails Impossible.cut_off_by_pins("far")
}

test "the reason for a refusal is true, and the chests aren't blamed for a room or a pin" {
  var named = 0
  for seed in 0..2000 {
    dungeon = samples.small(u32(seed), has_visits: true)
    beyond = model.beyond_goal(dungeon)
    given =
      dungeon.keys.map(key => some(key.pin.map(chest => dungeon.chests[chest]) else dungeon.start))
    accessible = model.accessible(dungeon, given)
    cut_off = dungeon.required.filter(room => not accessible.has(room))
    _ = Placed.of(dungeon) catch Impossible(why) {
      expect match why {
        :too_few_chests => dungeon.keys.size > dungeon.chests.size
        :beyond_goal(name) => cut_off.any(room => dungeon.rooms[room] == name and beyond.has(room))
        :cut_off_by_pins(name) =>
          cut_off.any(room => dungeon.rooms[room] == name and not beyond.has(room))
        :blocked_by_pins => cut_off.is_empty() and not accessible.has(dungeon.goal)
        :chests_too_late => cut_off.is_empty() and accessible.has(dungeon.goal)
      }

      named += Int(why is :cut_off_by_pins(_))
      continue
    }
  }

  expect named > 20
}

test "a start with no chest is noticed without rearranging the other keys" {
  var text = samples.corridor(30)
  for room in 1..30 { text.add("chest r{room}\nchest r{room}\n") }
  expect place_text(text) fails Impossible.chests_too_late
}

test "the search passes over closets that would use up the only chest" {
  var text =
    "start hall\ngoal exit\ndoor hall store red\ndoor store exit blue\nchest hall\nchest store\n"
  for closet in 0..20 {
    text.add("door hall closet{closet} k{closet}\nchest store\n")
  }

  placed = place_text(text)
  expect placed.plan.placement.chests[0] == ChestId(0) and placed.plan.out_of_reach.is_empty()
  expect placed.tests == tests_to_place(keys: 22)
}

test "the search backs out of a wrong guess" {
  placed = place_text(with_decoy("{samples.corridor(1)}chest r0\n"))
  expect placed.plan.placement.chests[0] == ChestId(0)

  // It opens the goal with one key, after trying the vault with another.
  expect placed.tests == tests_to_place(keys: 1) + 1
}

// The side door seems to repay its key, but the red one leads to the same chest.
test "a full search finds what the quick one skipped" {
  doors = "door a store side\ndoor a store red\ndoor store b red\ndoor b z gold\n"
  placed = place_text("start a\ngoal z\n{doors}chest a\nchest store\nchest z")
  expect placed.plan.placement.chests == [ChestId(2), ChestId(0), ChestId(1)]

  // The quick search takes three, and the dead end two more.
  expect placed.tests == 3 + tests_to_place(keys: 3) + 2
}

test "a wrong answer from the C tester stops the program" {
  nowhere = Verdict { can_finish: false, accessible: [true, false] }
  everywhere = Verdict { can_finish: true, accessible: [true, true] }

  // In the first, it rejects a good placement. In the second, it passes a key behind its own door.
  (chest, answers) = each(
    ("r0", [everywhere, nowhere, everywhere, nowhere]),
    ("r1", [everywhere, everywhere, everywhere, everywhere]),
  )

  for answer in answers { OldDungeon.test.answer_next(answer) }
  text = "{samples.corridor(1)}chest {chest}"
  sim.allow_panics(1)
  expect tasks.isolated(() => place_text(text)) fails tasks.StopReport { .. }
}
