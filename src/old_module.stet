// The course's old C module, which is in legacy/. old_module.c answers the port.
import ./dungeon { Door, Dungeon }

// The module's number for no key, no room or no chest.
pub const absent = -1

pub data OldDoor { from: Int, to: Int, key: Int }

pub fn OldDoor.of(door: Door) -> OldDoor {
  OldDoor { from: Int(door.from), to: Int(door.to), key: door.key.map(key => Int(key)) else absent }
}

// `accessible` says for each room whether a player could get there, carrying on past the goal.
pub data Verdict { can_finish: Bool, accessible: List<Bool> }

// The last deal of a shuffle, with each key's chest, and whether the tester passed it.
pub data Deal { key_chests: List<Int>, has_passed: Bool, tests: Size }

// A dungeon's rooms and doors, kept in C so that a test only has to send the keys.
pub foreign type OldDungeon

pub port OldModule {
  OldDungeon.open(
    room_count: Int,
    key_count: Int,
    doors: [OldDoor],
    start: Int,
    goal: Int,
  ) -> OldDungeon

  OldDungeon.test(edit self, key_rooms: [Int]) -> Verdict
  OldDungeon.shuffle(edit self, chest_rooms: [Int], pins: [Int], seed: u32, max_tests: Int) -> Deal
}

// The module knows nothing of required rooms, so this leaves them out.
pub fn load(dungeon: Dungeon) -> OldDungeon {
  OldDungeon.open(
    dungeon.rooms.size,
    dungeon.keys.size,
    dungeon.doors.drawn.map(door => OldDoor.of(door)),
    Int(dungeon.start),
    Int(dungeon.goal),
  )
}
