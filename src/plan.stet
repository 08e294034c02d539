// A placement that can be finished, with the walkthrough that shows it.
import ./collecting { keys_out_of_reach }
import ./dungeon { Dungeon, KeyId }
import ./placement { Placement }
import ./player
import ./reach { are_out_of_reach }
import ./walkthrough { Walkthrough }

// The amount of backtracking that a student asks for, in steps.
pub type Target = Int where it >= 0, "can't be negative"

pub data Plan {
  placement: Placement,
  walkthrough: Walkthrough,
  out_of_reach: List<KeyId>,  // No player could get these keys, but finishing doesn't need them.
}

pub spec fn Plan.is_sound(self, dungeon: Dungeon) -> Bool {
  key_rooms = @placement.key_rooms(dungeon)
  @placement.fits(dungeon)
    and @walkthrough.is_by_the_rules(dungeon, key_rooms)
    and are_out_of_reach(@out_of_reach, dungeon, key_rooms)
}

// Plays a placement that the C tester has passed.
pub fn Plan.of(dungeon: Dungeon, placement: Placement) -> Plan {
  proved require placement.fits(dungeon)
  claim result.placement == placement and result.is_sound(dungeon)

  key_rooms = placement.rooms(dungeon)
  played = player.play(dungeon, key_rooms)
    else panic("the C tester passed a placement that can't be finished")
  out_of_reach = keys_out_of_reach(dungeon, key_rooms, played.steps)
  Plan { placement, walkthrough: played, out_of_reach }
}

pub fn Plan.distance_from(self, target: Target) -> Int {
  claim result == max(@walkthrough.backtracking - target, target - @walkthrough.backtracking)

  (@walkthrough.backtracking - target).abs()
}
