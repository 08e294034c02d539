// A placement that can be finished, with the walkthrough that shows it.
import ./dungeon { Dungeon, KeyId, RoomId }
import ./old_module { Verdict }
import ./placement { Placement }
import ./reach { is_in }
import ./walkthrough { Walkthrough }

// The amount of backtracking that a student asks for, in steps.
pub type Target = Int where it >= 0, "can't be negative"

pub data Plan {
  placement: Placement,
  walkthrough: Walkthrough,
  out_of_reach: List<KeyId>,  // No player could get these keys, but finishing doesn't need them.
}

pub spec fn Plan.is_sound(self, dungeon: Dungeon) -> Bool {
  @placement.fits(dungeon) and @walkthrough.is_by_the_rules(dungeon, @placement.key_rooms(dungeon))
}

// Takes the tester's verdict on this placement, and returns none if it can't be finished.
pub fn Plan.of(dungeon: Dungeon, placement: Placement, verdict: Verdict) -> Plan? {
  proved require placement.fits(dungeon)
  claim (result is not none) == verdict.can_finish
  claim if result is some(plan) { plan.placement == placement and plan.is_sound(dungeon) }
  claim if result is some(plan) {
    are_out_of_reach(plan.out_of_reach, placement.key_rooms(dungeon), verdict)
  }

  if not verdict.can_finish { return none }
  key_rooms = placement.rooms(dungeon)
  played = walkthrough.play(dungeon, key_rooms)
    else panic("the C tester passed a placement that can't be finished")

  Plan { placement, walkthrough: played, out_of_reach: keys_out_of_reach(key_rooms, verdict) }
}

pub spec fn are_out_of_reach(keys: [KeyId], key_rooms: [RoomId], verdict: Verdict) -> Bool {
  every key, room in key_rooms {
    keys.count(marked => Int(marked) == key) == Int(not is_in(verdict.reached, room))
  }
}

pub fn keys_out_of_reach(key_rooms: [RoomId], verdict: Verdict) -> List<KeyId> {
  claim are_out_of_reach(result, key_rooms, verdict)

  var out_of_reach = List<KeyId>()
  for key, room in key_rooms {
    invariant every marked in out_of_reach { Int(marked) < key }

    if not verdict.reached[Int(room)] { out_of_reach.push(KeyId(key)) }
  }

  out_of_reach
}

pub fn Plan.distance_from(self, target: Target) -> Int {
  claim result == max(@walkthrough.backtracking - target, target - @walkthrough.backtracking)

  (@walkthrough.backtracking - target).abs()
}
