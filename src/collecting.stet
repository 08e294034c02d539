// Finds the keys that no player can collect by the time the game ends. The C tester can't tell,
// since it carries on past the goal.
import ./access { is_in, is_within }
import ./dungeon { Door, Dungeon, KeyId, RoomId, is_among }
import ./reach { are_out_of_reach, can_enter_up_to_goal, confines_up_to_goal }

part proofs/collecting

pub fn keys_out_of_reach(dungeon: Dungeon, key_rooms: [RoomId]) -> List<KeyId> {
  claim are_out_of_reach(result, dungeon, key_rooms)

  entered = rooms_up_to_goal(dungeon, key_rooms)
  var out_of_reach = List<KeyId>()
  for key, room in key_rooms {
    invariant every marked in out_of_reach { Int(marked) < key }

    if not entered[Int(room)] { out_of_reach.push(KeyId(key)) }
  }

  out_of_reach
}

fn rooms_up_to_goal(dungeon: Dungeon, key_rooms: [RoomId]) -> List<Bool> {
  claim every room: RoomId {
    is_in(result, room) == can_enter_up_to_goal(dungeon, key_rooms, room)
  }

  var entered = List.filled(dungeon.rooms.size, false), open: List<RoomId> = [dungeon.start]

  // For each room, those behind the doors that were met before its keys were taken.
  var waiting = List.filled(dungeon.rooms.size, List<RoomId>())
  while open.pop() is some(room) {
    invariant has_no_false_room(dungeon, key_rooms, entered, open, waiting)
    invariant is_in(entered, dungeon.start) or open.has(dungeon.start)
    invariant every door: Door {
      if is_exit(door, dungeon, entered) {
        is_noted(door, dungeon, key_rooms, entered, open, waiting)
      }
    }

    if replace(edit entered[Int(room)], true) or room == dungeon.goal { continue }
    open.extend(waiting[Int(room)])
    exits = dungeon.doors.out_of(room)
    for tried, door in exits {
      invariant has_no_false_room(dungeon, key_rooms, entered, open, waiting)
      invariant is_in(entered, dungeon.start) or open.has(dungeon.start)
      invariant every exit: Door {
        if is_exit(exit, dungeon, entered) and (exit.from != room or exits[..tried].has(exit)) {
          is_noted(exit, dungeon, key_rooms, entered, open, waiting)
        }
      }

      key_room = door.key.map(key => key_rooms[Int(key)]) else room
      if entered[Int(key_room)] and key_room != dungeon.goal {
        open.push(door.to)
      } else {
        waiting[Int(key_room)].push(door.to)
      }
    }
  }

  prove confines_up_to_goal(entered, dungeon, key_rooms)
  entered
}
