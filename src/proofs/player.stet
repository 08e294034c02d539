// The definitions and lemmas behind player.stet's claims.
part of player

spec fn Player.has_played_fair(self, dungeon: Dungeon, key_rooms: [RoomId]) -> Bool {
  is_legal(dungeon, key_rooms, @steps)
    and @here == room_after(dungeon.start, @steps)
    and @backtracking == revisits(dungeon.start, @steps)
    and @has_been_in(dungeon.goal) == (@here == dungeon.goal)
    and every room: RoomId {
      @has_been_in(room) == has_visited(dungeon.start, @steps, room)
    }
}

// So the goal is shut exactly if the player has yet to enter a required room.
spec fn Player.knows_what_is_left(self, dungeon: Dungeon) -> Bool {
  @left_to_visit.is_prefix_of(dungeon.required)
    and (every room in dungeon.required { @has_been_in(room) or @left_to_visit.has(room) })
    and if @left_to_visit.last() is some(room) { not @has_been_in(room) }
}

// The player has been in the goal and in each required room, unless no player could get there.
spec fn Player.has_missed_nothing(self, dungeon: Dungeon, key_rooms: [RoomId]) -> Bool {
  (@here == dungeon.goal or not can_finish(dungeon, key_rooms)) and every room in dungeon.required {
    @has_been_in(room) or not can_enter_past_goal(dungeon, key_rooms, room)
  }
}

spec fn Player.has_been_in(self, room: RoomId) -> Bool { @visited.get(Int(room)) == true }

spec fn Player.may_use(self, dungeon: Dungeon, key_rooms: [RoomId], door: Door) -> Bool {
  door.from != dungeon.goal
    and is_among(door, dungeon.doors.drawn)
    and (door.to != dungeon.goal or has_visited_required(dungeon, @steps))
    and if door.key is some(key) { key_rooms.get(Int(key)) is some(room) and @has_been_in(room) }
}

// A player in the goal's room has been in every required room, or else began there and is shut in.
proof fn is_done(player: Player, dungeon: Dungeon, key_rooms: [RoomId]) {
  require player.has_played_fair(dungeon, key_rooms), player.here == dungeon.goal
  claim player.has_missed_nothing(dungeon, key_rooms)
}
