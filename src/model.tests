// Slow and obvious versions of the rules. They call none of the code that they check.
import ./dungeon { ChestId, Door, Dungeon, KeyId, RoomId }

// The goal's room is shut until the player has been in every required room.
fn is_shut(dungeon: Dungeon, visited: Set<RoomId>, door: Door) -> Bool {
  [door.from, door.to].has(dungeon.goal) and not visited.has_all(Set.of(dungeon.required))
}

fn has_finished(dungeon: Dungeon, visited: Set<RoomId>) -> Bool {
  visited.has_all(Set.of(dungeon.required + [dungeon.goal]))
}

// The rooms that a player could get to, carrying on past the goal.
pub fn accessible(dungeon: Dungeon, key_rooms: [RoomId?]) -> Set<RoomId> {
  var entered = Set.of([dungeon.start])
  for _ in dungeon.rooms {
    for door in dungeon.doors.drawn {
      if door.key is some(key) and not (key_rooms[Int(key)] is some(room) and entered.has(room)) {
        continue
      }

      if is_shut(dungeon, entered, door) { continue }
      if entered.has(door.from) or entered.has(door.to) { entered.extend([door.from, door.to]) }
    }
  }

  entered
}

pub fn can_finish(dungeon: Dungeon, key_rooms: [RoomId]) -> Bool {
  has_finished(dungeon, accessible(dungeon, key_rooms.map(room => some(room))))
}

// The keys that aren't in the goal's room, and that a player who may never enter it can't get.
pub fn out_of_reach(dungeon: Dungeon, key_rooms: [RoomId]) -> List<KeyId> {
  var reached = Set.of([dungeon.start]), keys = List<KeyId>()
  for _ in dungeon.rooms {
    for door in open_doors(dungeon, key_rooms, reached) {
      if reached.has(door.from) and not [door.from, door.to].has(dungeon.goal) {
        reached.add(door.to)
      }
    }
  }

  for key, room in key_rooms {
    if room != dungeon.goal and not reached.has(room) { keys.push(KeyId(key)) }
  }

  keys
}

// The rooms to which every route from the start passes through the goal's room, locked or not.
pub fn beyond_goal(dungeon: Dungeon) -> Set<RoomId> {
  var beyond = Set.of(List.filled_by(dungeon.rooms.size, at => RoomId(at)))
  beyond.retain(room => room != dungeon.start)
  for _ in dungeon.rooms {
    for door in dungeon.doors.drawn {
      for (from, to) in [(door.from, door.to), (door.to, door.from)] {
        if from != dungeon.goal and not beyond.has(from) { beyond.retain(room => room != to) }
      }
    }
  }

  beyond
}

// Tries every way to give each key its own chest, and keeps those that can be finished.
pub fn solutions(dungeon: Dungeon) -> List<List<ChestId>> {
  var deals: List<List<ChestId>> = [[]]
  for key in dungeon.keys {
    var longer = List<List<ChestId>>()
    for deal in deals {
      for chest: ChestId, _ in dungeon.chests {
        if not deal.has(chest) and (key.pin is none or key.pin == chest) {
          longer.push(deal + [chest])
        }
      }
    }

    deals = longer
  }

  deals.filter(deal => can_finish(dungeon, deal.map(chest => dungeon.chests[chest])))
}

// Says whether there's a solution, for more keys than `solutions` can take. It plays the dungeon,
// and tries each loose key in the next chest that the player comes to. There have to be as many
// free chests as loose keys, so that none is left empty.
pub fn has_solution(dungeon: Dungeon) -> Bool {
  key_rooms = dungeon.keys.map(key => key.pin.map(chest => dungeon.chests[chest]))
  var empty = List<RoomId>()
  for chest: ChestId, room in dungeon.chests {
    if dungeon.keys.all(key => key.pin != chest) { empty.push(room) }
  }

  can_be_completed(dungeon, key_rooms, empty)
}

fn can_be_completed(dungeon: Dungeon, key_rooms: [RoomId?], empty: [RoomId]) -> Bool {
  entered = accessible(dungeon, key_rooms)
  if has_finished(dungeon, entered) { return true }
  next = empty.find_where(room => entered.has(room)) else return false
  for key, room in key_rooms {
    if room is not none { continue }
    var with_key = copy key_rooms
    with_key[key] = empty[next]
    if can_be_completed(dungeon, with_key, empty[..next] + empty[next + 1..]) { return true }
  }

  false
}

// The doors that a player who has been in these rooms can open, both ways and in the file's order.
fn open_doors(dungeon: Dungeon, key_rooms: [RoomId], visited: Set<RoomId>) -> List<Door> {
  var open = List<Door>()
  for door in dungeon.doors.drawn {
    if door.key is some(key) and not visited.has(key_rooms[Int(key)]) { continue }
    if is_shut(dungeon, visited, door) { continue }
    open.extend([door, Door { ..door, from: door.to, to: door.from }])
  }

  open
}

// Finds the rooms that are one step from a wanted room, then two, and so on. It returns the first
// door that leads from here to a room that's nearer.
fn first_step_toward(wanted: Set<RoomId>, here: RoomId, doors: [Door]) -> Door? {
  var near = wanted
  for _ in doors {
    inward = doors.filter(door => near.has(door.to) and not near.has(door.from))
    if inward.is_empty() { break }
    if inward.first_where(door => door.from == here) is some(door) { return door }
    near.extend(inward.map(door => door.from))
  }

  none
}

// The steps of a player who looks afresh before each for the nearest key, required room or the
// goal.
pub fn walk(dungeon: Dungeon, key_rooms: [RoomId]) -> List<Door>? {
  var here = dungeon.start, visited = Set.of([here]), steps = List<Door>()
  while not has_finished(dungeon, visited) {
    wanted = Set.of(key_rooms + dungeon.required + [dungeon.goal]).difference(visited)
    step = try first_step_toward(wanted, here, open_doors(dungeon, key_rooms, visited))
    steps.push(step)
    visited.add(step.to)
    here = step.to
  }

  steps
}
