// These tests call the real C code.
import random
import ./model
import ./samples

test "a key behind its own door doesn't open it" {
  var tester = Tester(samples.parsed(samples.corridor(2)), 9)
  expect tester.test([RoomId(0), RoomId(1)]).can_finish
  expect tester.test([RoomId(0), RoomId(2)])
    == Verdict { can_finish: false, reached: [true, true, false] }
  expect tester.test([none, RoomId(0)]).reached == [true, false, false]
  expect tester.tests == 3
}

test "the tester stops at its limit" {
  var tester = Tester(samples.parsed(samples.corridor(1)), 1)
  _ = tester.test([none])
  expect tester.test([none]) fails OutOfTests {}
  expect tester.tests == 1
}

test "the C tester agrees with a model, test after test" (seed: u32) {
  dungeon = samples.small(seed)
  var tester = Tester(dungeon, 9), rng = random.stream(seed, 1)
  for _ in 0..9 {
    key_rooms: List<RoomId?> = dungeon.keys.map(_ => {
      if rng.chance(0.1) { none } else { RoomId(rng.below(dungeon.rooms.size)) }
    })

    reached = model.reachable(dungeon, key_rooms)
    expect tester.test(key_rooms) == Verdict {
      can_finish: reached.has(dungeon.goal),
      reached: List.filled_by(dungeon.rooms.size, room => reached.has(RoomId(room))),
    }
  }
}
