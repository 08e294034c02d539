// These tests call the real C code.
import random
import ./model
import ./samples

test "a key behind its own door doesn't open it" {
  var tester = Tester(samples.parsed(samples.corridor(2)), 9)
  expect tester.test([RoomId(0), RoomId(1)]).can_finish
  expect tester.test([RoomId(0), RoomId(2)])
    == Verdict { can_finish: false, accessible: [true, true, false] }
  expect tester.test([none, RoomId(0)]).accessible == [true, false, false]
  expect tester.tests == 3
}

test "the goal is shut until the required rooms are accessible, and the test goes on past it" {
  drawing = "start a\ngoal z\ndoor a z\ndoor a b red\ndoor z c\nvisit b"
  var tester = Tester(samples.parsed(drawing), 9)
  expect tester.test([RoomId(0)])
    == Verdict { can_finish: true, accessible: [true, true, true, true] }
  expect tester.test([RoomId(each(1, 3))])
    == Verdict { can_finish: false, accessible: [true, false, false, false] }
}

test "starting in the goal doesn't finish a dungeon that has a required room" {
  var tester = Tester(samples.parsed("start a\ngoal a\ndoor a b\nvisit b"), 9)
  expect tester.test([]) == Verdict { can_finish: false, accessible: [true, false] }
}

test "the tester stops at its limit" {
  var tester = Tester(samples.parsed(samples.corridor(1)), 1)
  _ = tester.test([none])
  expect tester.test([none]) fails OutOfTests {}
  expect tester.tests == 1
}

test "the C tester agrees with a model, test after test" (seed: u32) {
  dungeon = each(
    samples.small(seed),
    samples.small(seed, has_visits: true),
    samples.parsed(samples.with_visits(samples.tangled_text(seed), seed)),
  )

  var tester = Tester(dungeon, 9), rng = random.stream(seed, 1)
  for _ in 0..9 {
    key_rooms: List<RoomId?> = dungeon.keys.map(_ => {
      if rng.chance(0.1) { none } else { RoomId(rng.below(dungeon.rooms.size)) }
    })

    accessible = model.accessible(dungeon, key_rooms)
    expect tester.test(key_rooms) == Verdict {
      can_finish: accessible.has(dungeon.goal)
        and dungeon.required.all(room => accessible.has(room)),
      accessible: List.filled_by(dungeon.rooms.size, room => accessible.has(RoomId(room))),
    }
  }
}
