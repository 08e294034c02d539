// Puts required rooms in terms that the old module's tester knows, so one test still judges them.
//
// Each required room holds a token, which is one more key. The tokens open a passage that leads
// off the start, and at its end is the key to a second lock on each of the goal's doors.
import ./dungeon { Dungeon }
import ./old_module { OldDoor, OldDungeon }

// The rooms of the added keys, which are numbered after the dungeon's: the tokens, and then the
// goal's own key.
pub fn key_rooms(dungeon: Dungeon) -> List<Int> {
  dungeon.required.map(room => Int(room)) + [passage_end(dungeon)]
}

// The passage is the first rooms to be added, with one for each token and one to enter by.
fn passage_end(dungeon: Dungeon) -> Int { dungeon.rooms.size + dungeon.required.size }

// The added rooms are numbered after the dungeon's.
pub fn load(dungeon: Dungeon) -> OldDungeon {
  (start, goal) = (Int(dungeon.start), Int(dungeon.goal))
  (passage, first_token) = (dungeon.rooms.size, dungeon.keys.size)
  goal_key = first_token + dungeon.required.size

  var doors: List<OldDoor> = [OldDoor { from: start, to: passage, key: old_module.absent }]
  for at in 0..dungeon.required.size {
    doors.push(OldDoor { from: passage + at, to: passage + at + 1, key: first_token + at })
  }

  // The tester aims for a room behind the goal, so that starting in the goal isn't enough.
  finish = passage_end(dungeon) + 1
  doors.push(OldDoor { from: goal, to: finish, key: goal_key })

  // A door has only one lock, so each of the goal's gets a porch. A shared one would be a shortcut.
  var room_count = finish + 1
  for door in dungeon.doors.drawn.map(drawn => OldDoor.of(drawn)) {
    if door.from == goal or door.to == goal {
      (outside, porch) = (if door.from == goal { door.to } else { door.from }, room_count)
      doors.push(OldDoor { from: outside, to: porch, key: door.key })
      doors.push(OldDoor { from: porch, to: goal, key: goal_key })
      room_count += 1
    } else {
      doors.push(door)
    }
  }

  OldDungeon.open(room_count, goal_key + 1, doors, start, finish)
}
