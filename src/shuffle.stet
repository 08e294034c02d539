// The old method, which reshuffles the keys until the dungeon can be finished.
import ./dungeon { ChestId, Dungeon }
import ./old_module
import ./placement { Placement }
import ./plan { Plan }
import ./tester { TestLimit }

// There's no plan if the tests ran out.
pub data Shuffled { plan: Plan?, tests: Size }

pub spec fn Shuffled.is_sound(self, dungeon: Dungeon) -> Bool {
  if @plan is some(plan) { plan.is_sound(dungeon) }
}

pub fn until_solvable(dungeon: Dungeon, seed: u32, max_tests: TestLimit) -> Shuffled {
  claim result.is_sound(dungeon)

  pins = dungeon.keys.map(key => key.pin.map(chest => Int(chest)) else old_module.absent)
  var loaded = old_module.load(dungeon)
  deal = loaded.shuffle(dungeon.chests.map(room => Int(room)), pins, seed, max_tests)
  if not deal.verdict.can_finish { return Shuffled { plan: none, tests: deal.tests } }

  placement = Placement.checked(dungeon, deal.key_chests.map(chest => ChestId(chest)))
    else panic("the C shuffle lost a key, filled a chest twice or moved a pin")
  Shuffled { plan: Plan.of(dungeon, placement, deal.verdict), tests: deal.tests }
}
