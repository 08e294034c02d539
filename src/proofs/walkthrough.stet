// Lemmas about walks that keep to the rules.
part of walkthrough

proof fn stays_inside(dungeon: Dungeon, key_rooms: [RoomId], steps: [Door], region: [Bool]) {
  require is_legal(dungeon, key_rooms, steps),
    confines_past_goal(region, dungeon, none_left_out(key_rooms))
  claim every step in steps { is_in(region, step.to) }

  if not steps.is_empty() {
    stays_inside(dungeon, key_rooms, steps[..steps.size - 1], region)
  }
}

pub proof fn stays_accessible(dungeon: Dungeon, key_rooms: [RoomId], steps: [Door]) {
  require is_legal(dungeon, key_rooms, steps)
  claim every region: List<Bool> {
    if confines_past_goal(region, dungeon, none_left_out(key_rooms)) {
      every step in steps { is_in(region, step.to) }
    }
  }
}

// The doors that a player has come through are still open, so they can always walk back.
pub proof fn can_walk_back(dungeon: Dungeon, key_rooms: [RoomId], steps: [Door], region: [Bool]) {
  require is_legal(dungeon, key_rooms, steps), is_in(region, room_after(dungeon.start, steps))
  require every door: Door {
    if is_open(dungeon, key_rooms, steps, door) and is_in(region, door.from) {
      is_in(region, door.to)
    }
  }

  claim is_in(region, dungeon.start)

  if steps.last() is some(step) {
    before = steps[..steps.size - 1]
    prove every room: RoomId {
      if has_visited(dungeon.start, before, room) { has_visited(dungeon.start, steps, room) }
    }

    can_walk_back(dungeon, key_rooms, before, region)
  }
}

pub proof fn add_leg(dungeon: Dungeon, key_rooms: [RoomId], before: [Door], leg: [Door]) {
  require heads_for_nearest(dungeon, key_rooms, before)
  require is_shortest_leg(dungeon, key_rooms, before, leg)
  claim heads_for_nearest(dungeon, key_rooms, before + leg)
}
