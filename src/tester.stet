// The old module's tester, with a count of its tests and a limit on them.
import ./access { can_finish, has_ending, is_access_past_goal }
import ./dungeon { Dungeon, RoomId }
import ./goal_lock
import ./old_module { OldDungeon, Verdict }
import ./placement { Placement }
import ./plan { Plan }

pub type TestLimit = Int where it >= 1, "has to be 1 or more"
pub data OutOfTests {}

pub type Tester {
  loaded: OldDungeon,
  room_count: Size,
  added_key_rooms: List<Int>,
  pub readonly max_tests: TestLimit,
  pub readonly tests: Int = 0,
}
  claim 0 <= @tests <= @max_tests

// **What some claims assume of the C code:** each test so far has said which rooms a player has
// access to, and whether the required rooms and the goal are among them. That takes in
// goal_lock.stet. tester.tests compares it with a model.
pub spec fn has_been_right(dungeon: Dungeon) -> Bool {
  every Tester.test(_, key_rooms) returned verdict { is_right(verdict, dungeon, key_rooms) }
}

pub spec fn is_right(verdict: Verdict, dungeon: Dungeon, key_rooms: [RoomId?]) -> Bool {
  is_access_past_goal(verdict.accessible, dungeon, key_rooms)
    and verdict.can_finish == has_ending(verdict.accessible, dungeon)
}

pub fn Tester.new(dungeon: Dungeon, max_tests: TestLimit) -> Tester {
  Tester {
    loaded: goal_lock.load(dungeon),
    room_count: dungeon.rooms.size,
    added_key_rooms: goal_lock.key_rooms(dungeon),
    max_tests,
  }
}

// A key whose room is none is left out of the dungeon.
pub fn Tester.test(edit self, key_rooms: [RoomId?]) -> Verdict {
  claim @tests == old @tests + OldDungeon.test.calls.size
  claim fails == (old @tests == @max_tests)

  if @tests == @max_tests { fail OutOfTests {} }
  @tests += 1
  numbers = key_rooms.map(room => room.map(id => Int(id)) else old_module.absent)
  var verdict = @loaded.test(numbers + @added_key_rooms)
  verdict.accessible.truncate(@room_count)
  verdict
}

// Uses one test, and returns none if the placement can't be finished.
pub fn Tester.try_placement(edit self, dungeon: Dungeon, placement: Placement) -> Plan? {
  proved require placement.fits(dungeon)
  claim if succeeds and result is some(plan) {
    plan.placement == placement and plan.is_sound(dungeon)
  }

  claim every Tester.test returned verdict {
    succeeds and (result is not none) == verdict.can_finish
  }

  claim if succeeds and has_been_right(dungeon) {
    (result is not none) == can_finish(dungeon, placement.key_rooms(dungeon))
  }

  has_passed = @test(placement.rooms(dungeon).map(room => some(room))).can_finish
  if has_passed { Plan.of(dungeon, placement) } else { none }
}
