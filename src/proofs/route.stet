// The definitions and lemmas behind route.stet's claims.
part of player

// A breadth-first search by `route_to_nearest`, with the depths that the code has no need to keep.
spec data Search {
  player: Player,
  dungeon: Dungeon,
  key_rooms: List<RoomId>,
  entered_by: List<Door?>,
  queue: List<RoomId>,
  depths: List<Int>,  // The number of steps by which it came to each room that it has found.
  level: Int,         // The depth of the last room that it took from the queue.
}

spec fn Search.has_found(self, room: RoomId) -> Bool {
  Int(room) < @entered_by.size and (room == @player.here or @entered_by[Int(room)] is not none)
}

spec fn Search.depth(self, room: RoomId) -> Int { @depths.get(Int(room)) else 0 }

spec fn Search.is_open(self, door: Door) -> Bool {
  is_open(@dungeon, @key_rooms, @player.steps, door)
}

spec fn Search.is_stop(self, room: RoomId) -> Bool {
  is_next_stop(@dungeon, @key_rooms, @player.steps, room)
}

// Each room was entered by a door that the player may use, from a room that's one step nearer.
spec fn Search.is_tree(self) -> Bool {
  @depths.size == @entered_by.size
    and @has_found(@player.here)
    and @depth(@player.here) == 0
    and every at, entry in @entered_by {
      if entry is some(door) {
        Int(door.to) == at
          and @player.may_use(@dungeon, @key_rooms, door)
          and @has_found(door.from)
          and @depth(door.to) == @depth(door.from) + 1
      }
    }
}

// The queue has what's left of this level, and then the next level. Nothing deeper has been found.
spec fn Search.is_in_order(self) -> Bool {
  (every room: RoomId {
    if @has_found(room) { @depth(room) <= @level + 1 }
  })
    and (every room in @queue { @has_found(room) and @depth(room) >= @level })
    and every j in 0..@queue.size {
      every i in 0..j { @depth(@queue[i]) <= @depth(@queue[j]) }
    }
}

spec fn Search.has_tried(self, door: Door) -> Bool {
  if @is_open(door) {
    @has_found(door.to) and @depth(door.to) <= @depth(door.from) + 1
  }
}

spec fn Search.has_left(self, room: RoomId) -> Bool { @has_found(room) and not @queue.has(room) }

spec fn Search.is_sound(self) -> Bool {
  @player.has_played_fair(@dungeon, @key_rooms)
    and @player.here != @dungeon.goal
    and @is_tree()
    and @is_in_order()
    and every room: RoomId {
      if @has_left(room) { not @is_stop(room) }
    }
}

spec fn Search.has_tried_all(self) -> Bool {
  opaque
  @is_sound() and every door: Door {
    if @has_left(door.from) { @has_tried(door) }
  }
}

// The same, but it has only tried some of one room's doors.
spec fn Search.is_trying(self, room: RoomId, tried: [Door]) -> Bool {
  opaque
  @is_sound()
    and @has_found(room)
    and not @is_stop(room)
    and @depth(room) == @level
    and (every door in tried { door.from == room and @has_tried(door) })
    and every door: Door {
      if @has_left(door.from) and door.from != room { @has_tried(door) }
    }
}

spec fn Search.mirrors(
  self,
  player: Player,
  dungeon: Dungeon,
  key_rooms: [RoomId],
  trail: Trail,
) -> Bool {
  identical(@player, player)
    and identical(@dungeon, dungeon)
    and @key_rooms == key_rooms
    and @entered_by == trail.entered_by
    and trail.origin == player.here
    and trail.taken <= trail.found.size
    and @queue == trail.found[trail.taken..]
}

spec fn Search.begun(
  player: Player,
  dungeon: Dungeon,
  key_rooms: [RoomId],
  entered_by: [Door?],
) -> Search {
  require player.has_played_fair(dungeon, key_rooms), player.here != dungeon.goal
  require Int(player.here) < entered_by.size, every entry in entered_by { entry is none }
  claim result.has_tried_all()

  depths = entered_by.map(_ => 0)
  Search { player, dungeon, key_rooms, entered_by, queue: [player.here], depths, level: 0 }
}

spec fn Search.popped(self) -> Search {
  require @has_tried_all(), @queue.size > 0, not @is_stop(@queue[0])
  claim result.is_trying(@queue[0], [])

  Search { ..self, queue: @queue[1..], level: @depth(@queue[0]) }
}

spec fn Search.entered(self, door: Door, tried: [Door]) -> Search {
  require @is_trying(door.from, tried), @is_open(door)
  require Int(door.to) < @entered_by.size, not @has_found(door.to)
  claim result.is_trying(door.from, tried + [door])

  Search {
    ..self,
    entered_by: @entered_by.with_item_at(Int(door.to), door),
    queue: @queue + [door.to],
    depths: @depths.with_item_at(Int(door.to), @level + 1),
  }
}

// A search that has run out of rooms has found a region that the player can't leave.
proof fn is_stuck(search: Search) {
  require search.has_tried_all(), search.queue.is_empty()
  require search.entered_by.size == search.dungeon.rooms.size
  claim search.player.has_missed_nothing(search.dungeon, search.key_rooms)

  Search { player, dungeon, key_rooms, entered_by, .. } = search
  region = entered_by.map(entry => entry is not none).with_item_at(Int(player.here), true)
  can_walk_back(dungeon, key_rooms, player.steps, region)
  prove confines_past_goal(region, dungeon, none_left_out(key_rooms))
}

// No stop is nearer than the first one that comes to the front of the queue.
proof fn is_nearest(search: Search, route: [Door]) {
  require search.has_tried_all(), search.queue.size > 0, search.is_stop(search.queue[0])
  require is_route(search.player.here, route),
    room_after(search.player.here, route) == search.queue[0]
  require every door in route { search.entered_by.get(Int(door.to)) == some(some(door)) }
  claim is_shortest_leg(search.dungeon, search.key_rooms, search.player.steps, route)

  traced_size(search, route)
  prove every other: List<Door> {
    if leads_to_a_stop(search.dungeon, search.key_rooms, search.player.steps, other) {
      other.size >= route.size
    }
  } by {
    was_searched(search, other)
  }
}

proof fn traced_size(search: Search, route: [Door]) {
  require search.is_tree(), is_route(search.player.here, route)
  require every door in route { search.entered_by.get(Int(door.to)) == some(some(door)) }
  claim search.depth(room_after(search.player.here, route)) == route.size

  if not route.is_empty() { traced_size(search, route[..route.size - 1]) }
}

// The search has been through every room that's nearer than the one at the front of its queue.
proof fn was_searched(search: Search, route: [Door]) {
  require search.has_tried_all(), search.queue.size > 0
  claim if route.size < search.depth(search.queue[0])
      and is_route(search.player.here, route)
      and every door in route { search.is_open(door) } {
    end = room_after(search.player.here, route)
    search.has_left(end) and search.depth(end) <= route.size
  }

  if not route.is_empty() { was_searched(search, route[..route.size - 1]) }
}
