// Finds the keys that no player can collect by the time the game ends. The C tester can't tell,
// since it carries on past the goal.
import ./access { is_in, is_within }
import ./dungeon { Door, Dungeon, KeyId, RoomId, is_among }
import ./reach { are_out_of_reach, can_enter_up_to_goal, confines_up_to_goal }
import ./walkthrough { has_visited, is_legal, room_after }

part proofs/collecting

// `walk` is any that the caller already has. It can save time, but never changes the answer.
pub fn keys_out_of_reach(dungeon: Dungeon, key_rooms: [RoomId], walk: [Door] = []) -> List<KeyId> {
  proved require is_legal(dungeon, key_rooms, walk)
  claim are_out_of_reach(result, dungeon, key_rooms)

  // Exchanging asks this for each test, so it's worth saving the search.
  if takes_every_key(dungeon, key_rooms, walk) { return [] }
  entered = rooms_up_to_goal(dungeon, key_rooms)
  var out_of_reach = List<KeyId>()
  for key, room in key_rooms {
    invariant every marked in out_of_reach { Int(marked) < key }

    if not entered[Int(room)] { out_of_reach.push(KeyId(key)) }
  }

  out_of_reach
}

fn takes_every_key(dungeon: Dungeon, key_rooms: [RoomId], walk: [Door]) -> Bool {
  proved require is_legal(dungeon, key_rooms, walk)
  claim if result {
    every room in key_rooms { can_enter_up_to_goal(dungeon, key_rooms, room) }
  }

  var visited = List.filled(dungeon.rooms.size, false)
  for step in walk {
    invariant every room: RoomId {
      if is_in(visited, room) { has_visited(dungeon.start, walk, room) }
    }

    visited[Int(step.to)] = true
  }

  proof stays_in_reach(dungeon, key_rooms, walk)
  key_rooms.all(room => room == dungeon.start or visited[Int(room)])
}

fn rooms_up_to_goal(dungeon: Dungeon, key_rooms: [RoomId]) -> List<Bool> {
  claim every room: RoomId {
    is_in(result, room) == can_enter_up_to_goal(dungeon, key_rooms, room)
  }

  var entered = List.filled(dungeon.rooms.size, false), open: List<RoomId> = [dungeon.start]

  // For each room, those behind the doors that were met before its keys were taken.
  var waiting = List.filled(dungeon.rooms.size, List<RoomId>())
  while open.pop() is some(room) {
    invariant has_no_false_room(dungeon, key_rooms, entered, open, waiting)
    invariant is_in(entered, dungeon.start) or open.has(dungeon.start)
    invariant every door: Door {
      if is_exit(door, dungeon, entered) {
        is_noted(door, dungeon, key_rooms, entered, open, waiting)
      }
    }

    if replace(edit entered[Int(room)], true) or room == dungeon.goal { continue }
    open.extend(waiting[Int(room)])
    exits = dungeon.doors.out_of(room)
    for tried, door in exits {
      invariant has_no_false_room(dungeon, key_rooms, entered, open, waiting)
      invariant is_in(entered, dungeon.start) or open.has(dungeon.start)
      invariant every exit: Door {
        if is_exit(exit, dungeon, entered) and (exit.from != room or exits[..tried].has(exit)) {
          is_noted(exit, dungeon, key_rooms, entered, open, waiting)
        }
      }

      key_room = door.key.map(key => key_rooms[Int(key)]) else room
      if entered[Int(key_room)] and key_room != dungeon.goal {
        open.push(door.to)
      } else {
        waiting[Int(key_room)].push(door.to)
      }
    }
  }

  prove confines_up_to_goal(entered, dungeon, key_rooms)
  entered
}
