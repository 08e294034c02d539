// Builds a placement that can be finished, working backward from the goal.
//
// The tester first helps to find an order in which the doors can be opened, with a chest to spare
// for each key (key_order.stet). Then the last key goes in the last chest that comes before its
// door, and so on back to the start (filling.stet).
import graph
import ./access {
  can_finish, confines_past_goal, has_ending, has_required, is_access_past_goal, is_in, is_shut,
  is_within, none_left_out, opens_past_goal,
}
import ./dungeon { ChestId, Door, Dungeon, KeyId, RoomId }
import ./key_choice
import ./old_module { OldDungeon, Verdict }
import ./placement { Placement }
import ./plan { Plan }
import ./tester { OutOfTests, Tester, has_been_right, is_right }

part key_order, filling, proofs/key_order, proofs/filling, proofs/impossible

// The reasons that no placement can finish a dungeon.
pub type Impossible =
  | too_few_chests
  | beyond_goal(room: Text)
  | cut_off_by_pins(room: Text)
  | blocked_by_pins
  | chests_too_late

// **No placement finishes this dungeon.**
pub spec fn is_impossible(dungeon: Dungeon) -> Bool {
  every placement: Placement { not finishes(placement, dungeon) }
}

pub spec fn finishes(placement: Placement, dungeon: Dungeon) -> Bool {
  placement.fits(dungeon) and can_finish(dungeon, placement.key_rooms(dungeon))
}

pub fn place(dungeon: Dungeon, edit tester: Tester) -> Plan {
  claim if succeeds { result.is_sound(dungeon) }
  claim tester.tests == old tester.tests + OldDungeon.test.calls.size
  claim if fails OutOfTests(_) { tester.tests == old tester.max_tests }
  claim if fails Impossible and has_been_right(dungeon) { is_impossible(dungeon) }

  search(dungeon, edit tester) else panic("the C tester gave a wrong answer")
}

// **The backward placement can be finished.** Only a wrong answer from the tester leads to none.
fn search(dungeon: Dungeon, edit tester: Tester) -> Plan? {
  claim if succeeds and result is some(plan) { plan.is_sound(dungeon) }
  claim if succeeds and has_been_right(dungeon) { result is not none }
  claim tester.tests == old tester.tests + OldDungeon.test.calls.size
  claim if fails OutOfTests(_) { tester.tests == old tester.max_tests }
  claim if fails Impossible and has_been_right(dungeon) { is_impossible(dungeon) }

  keys = keys_from_goal(dungeon)
  chests = dungeon.free_chests()
  loose = dungeon.loose_keys()
  if loose.size > chests.size {
    proof has_too_few_chests(dungeon, loose, chests)
    fail Impossible.too_few_chests
  }

  before_goal = dungeon.before_goal()
  if missed_room(dungeon, before_goal) is some(room) {
    // The goal stays shut, so no key leads out of these rooms.
    proof is_blocked(dungeon, keys, before_goal)
    fail Impossible.beyond_goal(dungeon.rooms[room])
  }

  with_all = tester.test(holding(dungeon, keys))
  if not with_all.can_finish {
    // No placement gives a player more than every loose key.
    proof if has_been_right(dungeon) { is_blocked(dungeon, keys, with_all.accessible) }
    room = missed_room(dungeon, with_all.accessible) else fail Impossible.blocked_by_pins
    fail Impossible.cut_off_by_pins(dungeon.rooms[room])
  }

  order = find_order(dungeon, keys, chests, edit tester)
  tester.try_placement(dungeon, try fill_backward(dungeon, chests, order))
}

// Each key's room, for testing a player who is given these loose keys and finds no others.
fn holding(dungeon: Dungeon, held: [KeyId]) -> List<RoomId?> {
  claim every region: List<Bool> {
    confines_past_goal(region, dungeon, result) == keeps_in(region, dungeon, held)
  }

  var key_rooms = dungeon.keys.map(key => key.pin.map(chest => dungeon.chests[chest]))
  for key in held { key_rooms[Int(key)] = dungeon.start }
  key_rooms
}

// The first required room that's outside a region.
fn missed_room(dungeon: Dungeon, region: [Bool]) -> RoomId? {
  claim (result is none) == has_required(region, dungeon)

  dungeon.required.first_where(room => not region[Int(room)])
}

// The loose keys, beginning with the one whose door is nearest the goal. The search takes equally
// promising keys from the end, so it opens that door late.
fn keys_from_goal(dungeon: Dungeon) -> List<KeyId> {
  claim are_loose_keys(result, dungeon)

  var keys = Set<KeyId>()
  for room in graph.reachable(
    [dungeon.goal],
    from => dungeon.doors.out_of(from).map(door => door.to),
  ) {
    keys.extend(dungeon.doors.out_of(room).filter_map(door => door.key))
  }

  keys.extend(dungeon.loose_keys())  // This adds any key whose doors aren't joined to the goal.
  keys.keys().filter(key => dungeon.keys[key].pin is none)
}
