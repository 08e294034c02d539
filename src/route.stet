// Finds the player's route to the nearest stop.
part of player

// Searches breadth first for a room that's wanted and not yet visited.
fn Player.route_to_nearest(
  self,
  dungeon: Dungeon,
  key_rooms: [RoomId],
  is_wanted: [Bool],
  edit trail: Trail,
) -> List<Door>? {
  proved require @has_played_fair(dungeon, key_rooms) and @here != dungeon.goal
  proved require every room: RoomId { is_in(is_wanted, room) == is_stop(dungeon, key_rooms, room) }

  proved require is_wanted.size == dungeon.rooms.size and Int(@here) < dungeon.rooms.size
  proved require trail.entered_by.size == dungeon.rooms.size
  proved require @knows_what_is_left(dungeon)
  claim if result is some(route) { is_shortest_leg(dungeon, key_rooms, @steps, route) }
  claim if result is none { @has_missed_nothing(dungeon, key_rooms) }
  claim if result is some(route) {
    is_route(@here, route) and every door in route { @may_use(dungeon, key_rooms, door) }
  }

  is_goal_shut = @is_goal_shut()
  trail.restart(@here)

  // For the proof, `search` follows the trail, and knows how far away each room is.
  spec var search = Search.begun(self, dungeon, key_rooms, trail.entered_by)
  while trail.next_room() is some(room) {
    invariant search.mirrors(self, dungeon, key_rooms, trail) and search.has_tried_all()

    if is_wanted[Int(room)] and not @visited[Int(room)] {
      route = trail.route_to(room)
      proof is_nearest(search, route)
      return route
    }

    spec search = search.popped()
    exits = dungeon.doors.out_of(room)
    for tried, door in exits {
      invariant search.is_trying(room, exits[..tried])

      if is_goal_shut and door.to == dungeon.goal { continue }
      if not trail.has_found(door.to) and @can_open(key_rooms, door) {
        spec search = search.entered(door, exits[..tried])
        trail.enter(door)
      }
    }
  }

  proof is_stuck(search)
  none
}

// What a search has found. It's kept from one search to the next, to save clearing every room.
type Trail {
  origin: RoomId,
  entered_by: List<Door?>,   // The door by which it came to each room but the origin.
  found: List<RoomId> = [],  // In order. Those that haven't been taken are the queue.
  taken: Size = 0,
}
  claim every at, entry in @entered_by {
    if entry is some(door) { Int(door.to) == at and @found.has(door.to) }
  }

fn Trail.new(dungeon: Dungeon) -> Trail {
  Trail { origin: dungeon.start, entered_by: List.filled(dungeon.rooms.size, none) }
}

// This takes only as long as the last search did.
fn Trail.restart(edit self, here: RoomId) {
  claim @found == [here] and every entry in @entered_by { entry is none }
  claim @origin == here and @taken == 0

  for room in @found { @entered_by[Int(room)] = none }
  @found.clear()
  @found.push(here)
  @origin = here
  @taken = 0
}

// Takes the room at the front of the queue.
fn Trail.next_room(edit self) -> RoomId? {
  room = try @found.get(@taken)
  @taken += 1
  room
}

fn Trail.has_found(self, room: RoomId) -> Bool {
  @entered_by[Int(room)] is not none or room == @origin
}

fn Trail.enter(edit self, door: Door) {
  @entered_by[Int(door.to)] = door
  @found.push(door.to)
}

fn Trail.route_to(self, to: RoomId) -> List<Door> {
  claim is_route(@origin, result)
    and room_after(@origin, result) == to
    and every door in result { @entered_by.get(Int(door.to)) == some(some(door)) }

  var backward = List<Door>(), room = to
  backward.reserve(16)  // Most legs fit, and a long walk has very many of them.
  while room != @origin {
    invariant to == if backward.first() is some(last) { last.to } else { room }
    invariant every at, door in backward {
      @entered_by.get(Int(door.to)) == some(some(door))
        and door.from == if at + 1 == backward.size { room } else { backward[at + 1].to }
    }

    door = @entered_by[Int(room)] else panic("the search entered each room on the route")
    backward.push(door)
    room = door.from
  }

  backward.reverse()
  backward
}
