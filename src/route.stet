// Finds the player's route to the nearest stop.
part of player

// The rooms that a search has found, in order, and the door by which it entered each but the first.
type Trail { entered_by: List<Door?>, found: List<RoomId> = [] }
  claim every at, entry in @entered_by {
    if entry is some(door) { Int(door.to) == at and @found.has(door.to) }
  }

// This takes only as long as the last search did.
fn Trail.restart(edit self, here: RoomId) {
  claim @found == [here] and every entry in @entered_by { entry is none }

  for room in @found { @entered_by[Int(room)] = none }
  @found.clear()
  @found.push(here)
}

fn Trail.enter(edit self, door: Door) {
  @entered_by[Int(door.to)] = door
  @found.push(door.to)
}

// Searches breadth first for a room that's wanted and not yet visited.
fn Player.route_to_nearest(
  self,
  dungeon: Dungeon,
  key_rooms: [RoomId],
  is_wanted: [Bool],
  edit trail: Trail,
) -> List<Door>? {
  proved require @has_played_fair(dungeon, key_rooms) and @here != dungeon.goal
  proved require every room: RoomId { is_in(is_wanted, room) == is_stop(dungeon, key_rooms, room) }

  proved require is_wanted.size == dungeon.rooms.size and Int(@here) < dungeon.rooms.size
  proved require trail.entered_by.size == dungeon.rooms.size
  proved require @knows_what_is_left(dungeon)
  claim if result is some(route) { is_shortest_leg(dungeon, key_rooms, @steps, route) }
  claim if result is none { @has_missed_nothing(dungeon, key_rooms) }
  claim if result is some(route) {
    is_route(@here, route) and every door in route { @may_use(dungeon, key_rooms, door) }
  }

  trail.restart(@here)
  var next = 0  // The rooms that were found from this one on are the queue.

  // For the proof, `search` follows the trail, and knows how far away each room is.
  spec var search = Search.begun(self, dungeon, key_rooms, trail.entered_by)
  while next < trail.found.size {
    invariant search.mirrors(self, dungeon, key_rooms, trail, next) and search.has_tried_all()

    room = trail.found[next]
    next += 1
    if is_wanted[Int(room)] and not @visited[Int(room)] {
      route = trace_route(trail.entered_by, @here, room)
      proof is_nearest(search, route)
      return route
    }

    spec search = search.popped()
    exits = dungeon.doors.out_of(room)
    for tried, door in exits {
      invariant search.is_trying(room, exits[..tried])

      if @is_goal_shut() and door.to == dungeon.goal { continue }
      if door.to != @here
          and trail.entered_by[Int(door.to)] is none
          and @can_open(key_rooms, door) {
        spec search = search.entered(door, exits[..tried])
        trail.enter(door)
      }
    }
  }

  proof is_stuck(search)
  none
}

fn trace_route(entered_by: [Door?], from: RoomId, to: RoomId) -> List<Door> {
  proved require every at, entry in entered_by {
    if entry is some(door) { Int(door.to) == at }
  }

  claim is_route(from, result)
    and room_after(from, result) == to
    and every door in result { entered_by.get(Int(door.to)) == some(some(door)) }

  var backward = List<Door>(), room = to
  while room != from {
    invariant to == if backward.first() is some(last) { last.to } else { room }
    invariant every at, door in backward {
      entered_by.get(Int(door.to)) == some(some(door))
        and door.from == if at + 1 == backward.size { room } else { backward[at + 1].to }
    }

    door = entered_by[Int(room)] else panic("the search entered each room on the route")
    backward.push(door)
    room = door.from
  }

  backward.reverse()
  backward
}
