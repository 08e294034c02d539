// The rules that a walk through a dungeon keeps to. player.stet finds such a walk.
import ./access { can_finish, confines_past_goal, has_ending, is_in, none_left_out }
import ./dungeon { Door, Dungeon, RoomId, is_among }

part proofs/walkthrough

// Each step is a door, turned the way that the player goes through it.
pub data Walkthrough { steps: List<Door>, backtracking: Size }

pub spec fn room_after(start: RoomId, steps: [Door]) -> RoomId {
  if steps.last() is some(step) { step.to } else { start }
}

pub spec fn has_visited(start: RoomId, steps: [Door], room: RoomId) -> Bool {
  room == start or any step in steps { step.to == room }
}

pub spec fn has_visited_required(dungeon: Dungeon, steps: [Door]) -> Bool {
  every room in dungeon.required { has_visited(dungeon.start, steps, room) }
}

// **Keys come before their doors.** Each step goes from where the player is, through a door that
// was drawn. If that's locked, the player has already been in its key's room. No step leaves
// the goal, so the walk ends on first entering it.
pub spec fn is_legal(dungeon: Dungeon, key_rooms: [RoomId], steps: [Door]) -> Bool {
  step = steps.last() else return true
  before = steps[..steps.size - 1]
  is_legal(dungeon, key_rooms, before)
    and step.from == room_after(dungeon.start, before)
    and step.from != dungeon.goal
    and is_open(dungeon, key_rooms, before, step)
}

// The goal's room is shut until the player has been in every required room.
pub spec fn is_open(dungeon: Dungeon, key_rooms: [RoomId], before: [Door], door: Door) -> Bool {
  is_among(door, dungeon.doors.drawn)
    and (door.to != dungeon.goal or has_visited_required(dungeon, before))
    and if door.key is some(key) {
      key_rooms.get(Int(key)) is some(room) and has_visited(dungeon.start, before, room)
    }
}

// Whether a room is the goal, is required or has a key.
pub spec fn is_stop(dungeon: Dungeon, key_rooms: [RoomId], room: RoomId) -> Bool {
  room == dungeon.goal or dungeon.required.has(room) or key_rooms.has(room)
}

pub spec fn is_next_stop(
  dungeon: Dungeon,
  key_rooms: [RoomId],
  before: [Door],
  room: RoomId,
) -> Bool {
  is_stop(dungeon, key_rooms, room) and not has_visited(dungeon.start, before, room)
}

// **Backtracking** is the number of steps into a room that the player has already been in.
pub spec fn revisits(start: RoomId, steps: [Door]) -> Int {
  step = steps.last() else return 0
  before = steps[..steps.size - 1]
  revisits(start, before) + if has_visited(start, before, step.to) { 1 } else { 0 }
}

// Whether each door leads on from the one before it.
pub spec fn is_route(from: RoomId, route: [Door]) -> Bool {
  every at, door in route {
    door.from == if at == 0 { from } else { route[at - 1].to }
  }
}

// Whether a player who has taken these steps could follow a route to a new stop.
pub spec fn leads_to_a_stop(
  dungeon: Dungeon,
  key_rooms: [RoomId],
  before: [Door],
  route: [Door],
) -> Bool {
  here = room_after(dungeon.start, before)
  is_route(here, route)
    and is_next_stop(dungeon, key_rooms, before, room_after(here, route))
    and every door in route { is_open(dungeon, key_rooms, before, door) }
}

pub spec fn is_shortest_leg(
  dungeon: Dungeon,
  key_rooms: [RoomId],
  before: [Door],
  leg: [Door],
) -> Bool {
  leads_to_a_stop(dungeon, key_rooms, before, leg) and every other: List<Door> {
    if leads_to_a_stop(dungeon, key_rooms, before, other) { other.size >= leg.size }
  }
}

// **The player heads for the nearest key,** required room or the goal. The walk is made of legs,
// and no open route to a stop that the player hasn't been in is shorter than the leg that they
// take.
pub spec fn heads_for_nearest(dungeon: Dungeon, key_rooms: [RoomId], steps: [Door]) -> Bool {
  steps.is_empty() or any at in 0..steps.size {
    heads_for_nearest(dungeon, key_rooms, steps[..at])
      and is_shortest_leg(dungeon, key_rooms, steps[..at], steps[at..])
  }
}

pub spec fn Walkthrough.solves(self, dungeon: Dungeon, key_rooms: [RoomId]) -> Bool {
  is_legal(dungeon, key_rooms, @steps)
    and room_after(dungeon.start, @steps) == dungeon.goal
    and has_visited_required(dungeon, @steps)
    and @backtracking == revisits(dungeon.start, @steps)
}

// What's printed is a solution, and the one that the player's rule gives.
pub spec fn Walkthrough.is_by_the_rules(self, dungeon: Dungeon, key_rooms: [RoomId]) -> Bool {
  @solves(dungeon, key_rooms) and heads_for_nearest(dungeon, key_rooms, @steps)
}

// A walkthrough is in the goal's room at its end, and never before.
pub proof fn ends_on_entering_goal(dungeon: Dungeon, key_rooms: [RoomId], walk: Walkthrough) {
  require walk.solves(dungeon, key_rooms)
  claim walk.steps.is_empty() == (dungeon.start == dungeon.goal)
  claim every at, step in walk.steps { (step.to == dungeon.goal) == (at == walk.steps.size - 1) }
}

// **A walkthrough enters every required room before it first enters the goal.**
pub proof fn skips_no_required_room(dungeon: Dungeon, key_rooms: [RoomId], walk: Walkthrough) {
  require walk.solves(dungeon, key_rooms)
  claim every room in dungeon.required {
    room == dungeon.start or any at, step in walk.steps {
      step.to == room and every so_far in walk.steps[..at + 1] {
        so_far.from != dungeon.goal and so_far.to != dungeon.goal
      }
    }
  }
}

// No walk of any kind solves a dungeon that can't be finished.
pub proof fn needs_a_way_through(dungeon: Dungeon, key_rooms: [RoomId], walk: Walkthrough) {
  require walk.solves(dungeon, key_rooms)
  claim can_finish(dungeon, key_rooms)

  prove every region: List<Bool> {
    if confines_past_goal(region, dungeon, none_left_out(key_rooms)) { has_ending(region, dungeon) }
  } by {
    stays_inside(dungeon, key_rooms, walk.steps, region)
  }
}
