// Exchanges keys between chests to bring the backtracking toward a target.
import random
import ./detour
import ./dungeon { Dungeon }
import ./movable { Movable }
import ./old_module { OldDungeon }
import ./placement { Placement }
import ./plan { Plan, Target }
import ./tester { OutOfTests, Tester }

// The search stops once it has drawn each possible exchange about this often with no gain.
const draws_per_exchange = 50
const chance_of_cutting_a_detour = 0.25
const chance_of_another_exchange = 0.3

// Returns the best plan that it meets. It makes no exchange that puts more keys out of reach.
pub fn approach(
  dungeon: Dungeon,
  target: Target,
  first: Plan,
  seed: u32,
  edit tester: Tester,
) -> Plan {
  proved require first.is_sound(dungeon)
  claim result.is_sound(dungeon)
  claim result.distance_from(target) <= first.distance_from(target)
  claim result.out_of_reach.size <= first.out_of_reach.size
  claim tester.tests == old tester.tests + OldDungeon.test.calls.size

  // Each draw uses a test before the next is made, so the limit on tests also limits the work.
  claim before draw(_, _, _, _) { draw.calls.size <= OldDungeon.test.calls.size }

  movable = Movable.of(dungeon)
  chests = movable.chests
  if chests.all(chest => dungeon.chests[chest] == dungeon.chests[chests[0]]) { return first }

  patience = draws_per_exchange * movable.keys.size * chests.size
  var rng = random.new(seed), current = first, best = first, draws_since_gain = 0
  while flaws(best, target) > (0, 0) and draws_since_gain < patience {
    draws_since_gain += 1
    placement = draw(movable, target, current, edit rng)
    tested = tester.try_placement(dungeon, placement) catch OutOfTests(_) { break }
    candidate = tested else continue
    if candidate.out_of_reach.size > current.out_of_reach.size { continue }
    if flaws(candidate, target) < flaws(best, target) {
      best = candidate
      draws_since_gain = 0
    }

    setback = candidate.distance_from(target) - current.distance_from(target)
    if rng.chance(chance_of_keeping(setback)) { current = candidate }
  }

  best
}

// Few exchanges cut a detour and many add one, so by chance alone, a long dungeon would never come
// down to a low target.
fn draw(movable: Movable, target: Target, from: Plan, edit rng: random.Rng) -> Placement {
  proved require from.placement.fits(movable.dungeon)
  claim result.fits(movable.dungeon)

  if from.walkthrough.backtracking > target
      and rng.chance(chance_of_cutting_a_detour)
      and detour.draw_cut(movable, from, edit rng) is some(placement) {
    return placement
  }

  draw_exchanges(movable, from.placement, edit rng)
}

// Moves a loose key to a random chest in another room, in exchange for what's there. It sometimes
// does that several times, since keys that depend on each other may only be able to move together.
fn draw_exchanges(movable: Movable, from: Placement, edit rng: random.Rng) -> Placement {
  proved require from.fits(movable.dungeon)
  claim result.fits(movable.dungeon)

  Movable { dungeon, keys, chests } = movable
  var placement = from
  loop {
    key = keys[rng.below(keys.size)]
    own = placement.chests[Int(key)]
    elsewhere = chests.filter(chest => dungeon.chests[chest] != dungeon.chests[own])
    placement = placement.exchanged(dungeon, own, elsewhere[rng.below(elsewhere.size)])
    if not rng.chance(chance_of_another_exchange) { return placement }
  }
}

// Lower is better, and the distance counts first.
fn flaws(plan: Plan, target: Target) -> (Int, Int) {
  (plan.distance_from(target), plan.out_of_reach.size)
}

// An exchange that loses ground is sometimes kept, since a better plan may be several exchanges
// away.
fn chance_of_keeping(setback: Int) -> F64 {
  if setback <= 0 { 1.0 } else { 0.3 / F64(setback).powi(2) }
}
