// The old method, which reshuffles the keys until the dungeon can be finished.
import ./access { can_enter_past_goal, can_finish }
import ./collecting { keys_out_of_reach }
import ./dungeon { ChestId, Dungeon, KeyId, RoomId }
import ./old_module { Deal, OldDungeon }
import ./placement { Placement }
import ./plan { Plan }
import ./player
import ./reach { are_out_of_reach }
import ./tester { TestLimit }

pub data Shuffled { outcome: Outcome, tests: Size }
pub type Outcome = finished(Plan) | cut_off(CutOff) | out_of_tests

// A placement that the C shuffle passed, but that keeps the player out of these required rooms.
pub data CutOff { placement: Placement, rooms: List<RoomId>, out_of_reach: List<KeyId> }

pub fn Shuffled.plan(self) -> Plan? {
  if @outcome is :finished(plan) { plan } else { none }
}

// **An old placement is set aside only if it can't be finished,** and its lists are exact.
pub spec fn CutOff.is_sound(self, dungeon: Dungeon) -> Bool {
  key_rooms = @placement.key_rooms(dungeon)
  @placement.fits(dungeon)
    and not can_finish(dungeon, key_rooms)
    and are_out_of_reach(@out_of_reach, dungeon, key_rooms)
    and every room: RoomId {
      @rooms.has(room)
        == (dungeon.required.has(room) and not can_enter_past_goal(dungeon, key_rooms, room))
    }
}

pub spec fn Shuffled.is_sound(self, dungeon: Dungeon) -> Bool {
  match @outcome {
    :finished(plan) => plan.is_sound(dungeon)
    :cut_off(cut_off) => cut_off.is_sound(dungeon)
    :out_of_tests => true
  }
}

// It has the C shuffle's count, and its placement if that passed.
spec fn Shuffled.is_from(self, deal: Deal) -> Bool {
  @tests == deal.tests and match @outcome {
    :finished(plan) => is_passed(plan.placement, deal)
    :cut_off(cut_off) => is_passed(cut_off.placement, deal)
    :out_of_tests => not deal.has_passed
  }
}

spec fn is_passed(placement: Placement, deal: Deal) -> Bool {
  deal.has_passed and placement.chests.map(chest => Int(chest)) == deal.key_chests
}

pub fn until_solvable(dungeon: Dungeon, seed: u32, max_tests: TestLimit) -> Shuffled {
  claim result.is_sound(dungeon)
  claim OldDungeon.shuffle.calls.size == 1
  claim every OldDungeon.shuffle(seed: its_seed, max_tests: its_limit) returned deal {
    its_seed == seed and its_limit == max_tests and result.is_from(deal)
  }

  pins = dungeon.keys.map(key => key.pin.map(chest => Int(chest)) else old_module.absent)
  var loaded = old_module.load(dungeon)
  deal = loaded.shuffle(dungeon.chests.map(room => Int(room)), pins, seed, max_tests)
  Shuffled { outcome: outcome_of(dungeon, deal), tests: deal.tests }
}

fn outcome_of(dungeon: Dungeon, deal: Deal) -> Outcome {
  if not deal.has_passed { return :out_of_tests }
  placement = Placement.checked(dungeon, deal.key_chests.map(chest => ChestId(chest)))
    else panic("the C shuffle lost a key, filled a chest twice or moved a pin")

  key_rooms = placement.rooms(dungeon)
  rooms = player.cut_off_rooms(dungeon, key_rooms)
  if not rooms.is_empty() {
    out_of_reach = keys_out_of_reach(dungeon, key_rooms)
    return :cut_off(CutOff { placement, rooms, out_of_reach })
  }

  // The C shuffle knows nothing of required rooms, but none is cut off, so the goal opens.
  :finished(Plan.of(dungeon, placement))
}
