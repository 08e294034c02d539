// The old method, which reshuffles the keys until the dungeon can be finished.
import ./dungeon { ChestId, Dungeon }
import ./old_module { Deal, OldDungeon }
import ./placement { Placement }
import ./plan { Plan }
import ./tester { TestLimit }

// There's no plan if the tests ran out.
pub data Shuffled { plan: Plan?, tests: Size }

pub spec fn Shuffled.is_sound(self, dungeon: Dungeon) -> Bool {
  if @plan is some(plan) { plan.is_sound(dungeon) }
}

// It has the C shuffle's count, and its placement if that passed.
spec fn Shuffled.is_from(self, deal: Deal) -> Bool {
  @tests == deal.tests
    and (@plan is not none) == deal.verdict.can_finish
    and if @plan is some(plan) {
      plan.placement.chests.map(chest => Int(chest)) == deal.key_chests
    }
}

pub fn until_solvable(dungeon: Dungeon, seed: u32, max_tests: TestLimit) -> Shuffled {
  claim result.is_sound(dungeon)
  claim OldDungeon.shuffle.calls.size == 1
  claim every OldDungeon.shuffle(seed: its_seed, max_tests: its_limit) returned deal {
    its_seed == seed and its_limit == max_tests and result.is_from(deal)
  }

  pins = dungeon.keys.map(key => key.pin.map(chest => Int(chest)) else old_module.absent)
  var loaded = old_module.load(dungeon)
  deal = loaded.shuffle(dungeon.chests.map(room => Int(room)), pins, seed, max_tests)
  if not deal.verdict.can_finish { return Shuffled { plan: none, tests: deal.tests } }

  placement = Placement.checked(dungeon, deal.key_chests.map(chest => ChestId(chest)))
    else panic("the C shuffle lost a key, filled a chest twice or moved a pin")
  Shuffled { plan: Plan.of(dungeon, placement, deal.verdict), tests: deal.tests }
}
