// The lemmas behind walkthrough.stet's claims.
part of walkthrough

proof fn stays_out_of_goal(dungeon: Dungeon, key_rooms: [RoomId], steps: [Door]) {
  require is_legal(dungeon, key_rooms, steps)
  claim steps.is_empty() or dungeon.start != dungeon.goal
  claim every at in 0..steps.size - 1 { steps[at].to != dungeon.goal }

  if not steps.is_empty() {
    stays_out_of_goal(dungeon, key_rooms, steps[..steps.size - 1])
  }
}

proof fn stays_inside(dungeon: Dungeon, key_rooms: [RoomId], steps: [Door], region: [Bool]) {
  require is_legal(dungeon, key_rooms, steps), confines(region, dungeon, none_left_out(key_rooms))
  claim every step in steps { is_in(region, step.to) }

  if not steps.is_empty() {
    stays_inside(dungeon, key_rooms, steps[..steps.size - 1], region)
  }
}

// The doors that a player has come through are still open, so they can always walk back.
proof fn can_walk_back(dungeon: Dungeon, key_rooms: [RoomId], steps: [Door], region: [Bool]) {
  require is_legal(dungeon, key_rooms, steps), is_in(region, room_after(dungeon.start, steps))
  require every door: Door {
    if is_open(dungeon, key_rooms, steps, door) and is_in(region, door.from) {
      is_in(region, door.to)
    }
  }

  claim is_in(region, dungeon.start)

  if steps.last() is some(step) {
    before = steps[..steps.size - 1]
    prove every room: RoomId {
      if has_visited(dungeon.start, before, room) { has_visited(dungeon.start, steps, room) }
    }

    prove is_open(dungeon, key_rooms, steps, step.reversed())
    can_walk_back(dungeon, key_rooms, before, region)
  }
}

spec fn is_found(here: RoomId, entered_by: [Door?], room: RoomId) -> Bool {
  Int(room) < entered_by.size and (room == here or entered_by[Int(room)] is not none)
}

// A search that has run out of rooms has found a region that the player can't leave.
proof fn is_stuck(player: Player, dungeon: Dungeon, key_rooms: [RoomId], entered_by: [Door?]) {
  require player.has_played_fair(dungeon, key_rooms), not player.has_been_in(dungeon.goal)
  require is_found(player.here, entered_by, player.here), entered_by.size == dungeon.rooms.size
  require every room: RoomId {
    if is_found(player.here, entered_by, room) {
      not is_next_stop(dungeon, key_rooms, player.steps, room)
    }
  }

  require every door: Door {
    if is_open(dungeon, key_rooms, player.steps, door)
        and is_found(player.here, entered_by, door.from) {
      is_found(player.here, entered_by, door.to)
    }
  }

  claim not can_finish(dungeon, key_rooms)

  region = entered_by.map(entry => entry is not none).with_item_at(Int(player.here), true)
  prove every room: RoomId {
    is_in(region, room) == is_found(player.here, entered_by, room)
  }

  can_walk_back(dungeon, key_rooms, player.steps, region)
  prove every door in dungeon.doors.drawn {
    if opens_from(region, none_left_out(key_rooms), door) {
      is_open(dungeon, key_rooms, player.steps, door)
        and is_open(dungeon, key_rooms, player.steps, door.reversed())
    }
  }

  prove confines(region, dungeon, none_left_out(key_rooms)) and not is_in(region, dungeon.goal)
}
