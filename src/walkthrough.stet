// Plays a dungeon. The player takes the shortest open route to the nearest key that they lack,
// required room that they haven't entered or the goal, until they enter the goal. Its room is shut
// while a required room is left. Ties go to the door that was drawn first.
import ./access {
  can_enter_past_goal, can_finish, confines_past_goal, has_ending, is_in, none_left_out,
  opens_past_goal,
}
import ./dungeon { Door, Dungeon, RoomId, is_among }

part proofs/walkthrough

// Each step is a door, turned the way that the player goes through it.
pub data Walkthrough { steps: List<Door>, backtracking: Size }

pub spec fn room_after(start: RoomId, steps: [Door]) -> RoomId {
  if steps.last() is some(step) { step.to } else { start }
}

pub spec fn has_visited(start: RoomId, steps: [Door], room: RoomId) -> Bool {
  room == start or any step in steps { step.to == room }
}

spec fn has_visited_required(dungeon: Dungeon, steps: [Door]) -> Bool {
  every room in dungeon.required { has_visited(dungeon.start, steps, room) }
}

// **Keys come before their doors.** Each step goes from where the player is, through a door that
// was drawn. If that's locked, the player has already been in its key's room. No step leaves
// the goal, so the walk ends on first entering it.
pub spec fn is_legal(dungeon: Dungeon, key_rooms: [RoomId], steps: [Door]) -> Bool {
  step = steps.last() else return true
  before = steps[..steps.size - 1]
  is_legal(dungeon, key_rooms, before)
    and step.from == room_after(dungeon.start, before)
    and step.from != dungeon.goal
    and is_open(dungeon, key_rooms, before, step)
}

// The goal's room is shut until the player has been in every required room.
spec fn is_open(dungeon: Dungeon, key_rooms: [RoomId], before: [Door], door: Door) -> Bool {
  is_among(door, dungeon.doors.drawn)
    and (door.to != dungeon.goal or has_visited_required(dungeon, before))
    and if door.key is some(key) {
      key_rooms.get(Int(key)) is some(room) and has_visited(dungeon.start, before, room)
    }
}

// Whether a room is the goal, is required or has a key.
spec fn is_stop(dungeon: Dungeon, key_rooms: [RoomId], room: RoomId) -> Bool {
  room == dungeon.goal or dungeon.required.has(room) or key_rooms.has(room)
}

spec fn is_next_stop(dungeon: Dungeon, key_rooms: [RoomId], before: [Door], room: RoomId) -> Bool {
  is_stop(dungeon, key_rooms, room) and not has_visited(dungeon.start, before, room)
}

// **Backtracking** is the number of steps into a room that the player has already been in.
spec fn revisits(start: RoomId, steps: [Door]) -> Int {
  step = steps.last() else return 0
  before = steps[..steps.size - 1]
  revisits(start, before) + if has_visited(start, before, step.to) { 1 } else { 0 }
}

// Whether each door leads on from the one before it.
spec fn is_route(from: RoomId, route: [Door]) -> Bool {
  every at, door in route {
    door.from == if at == 0 { from } else { route[at - 1].to }
  }
}

// Whether a player who has taken these steps could follow a route to a new stop.
spec fn leads_to_a_stop(
  dungeon: Dungeon,
  key_rooms: [RoomId],
  before: [Door],
  route: [Door],
) -> Bool {
  here = room_after(dungeon.start, before)
  is_route(here, route)
    and is_next_stop(dungeon, key_rooms, before, room_after(here, route))
    and every door in route { is_open(dungeon, key_rooms, before, door) }
}

spec fn is_shortest_leg(
  dungeon: Dungeon,
  key_rooms: [RoomId],
  before: [Door],
  leg: [Door],
) -> Bool {
  leads_to_a_stop(dungeon, key_rooms, before, leg) and every other: List<Door> {
    if leads_to_a_stop(dungeon, key_rooms, before, other) { other.size >= leg.size }
  }
}

// **The player heads for the nearest key,** required room or the goal. The walk is made of legs,
// and no open route to a stop that the player hasn't been in is shorter than the leg that they
// take.
spec fn heads_for_nearest(dungeon: Dungeon, key_rooms: [RoomId], steps: [Door]) -> Bool {
  steps.is_empty() or any at in 0..steps.size {
    heads_for_nearest(dungeon, key_rooms, steps[..at])
      and is_shortest_leg(dungeon, key_rooms, steps[..at], steps[at..])
  }
}

pub spec fn Walkthrough.solves(self, dungeon: Dungeon, key_rooms: [RoomId]) -> Bool {
  is_legal(dungeon, key_rooms, @steps)
    and room_after(dungeon.start, @steps) == dungeon.goal
    and has_visited_required(dungeon, @steps)
    and @backtracking == revisits(dungeon.start, @steps)
}

// What's printed is a solution, and the one that the player's rule gives.
pub spec fn Walkthrough.is_by_the_rules(self, dungeon: Dungeon, key_rooms: [RoomId]) -> Bool {
  @solves(dungeon, key_rooms) and heads_for_nearest(dungeon, key_rooms, @steps)
}

// A walkthrough is in the goal's room at its end, and never before.
pub proof fn ends_on_entering_goal(dungeon: Dungeon, key_rooms: [RoomId], walk: Walkthrough) {
  require walk.solves(dungeon, key_rooms)
  claim walk.steps.is_empty() == (dungeon.start == dungeon.goal)
  claim every at, step in walk.steps { (step.to == dungeon.goal) == (at == walk.steps.size - 1) }
}

// **A walkthrough enters every required room before it first enters the goal.**
pub proof fn skips_no_required_room(dungeon: Dungeon, key_rooms: [RoomId], walk: Walkthrough) {
  require walk.solves(dungeon, key_rooms)
  claim every room in dungeon.required {
    room == dungeon.start or any at, step in walk.steps {
      step.to == room and every so_far in walk.steps[..at + 1] {
        so_far.from != dungeon.goal and so_far.to != dungeon.goal
      }
    }
  }
}

// No walk of any kind solves a dungeon that can't be finished.
pub proof fn needs_a_way_through(dungeon: Dungeon, key_rooms: [RoomId], walk: Walkthrough) {
  require walk.solves(dungeon, key_rooms)
  claim can_finish(dungeon, key_rooms)

  prove every region: List<Bool> {
    if confines_past_goal(region, dungeon, none_left_out(key_rooms)) { has_ending(region, dungeon) }
  } by {
    stays_inside(dungeon, key_rooms, walk.steps, region)
  }
}

// Returns none if the player gets stuck.
pub fn play(dungeon: Dungeon, key_rooms: [RoomId]) -> Walkthrough? {
  claim if result is some(walkthrough) { walkthrough.is_by_the_rules(dungeon, key_rooms) }
  claim (result is not none) == can_finish(dungeon, key_rooms)

  player = explore(dungeon, key_rooms)
  if player.here != dungeon.goal or player.is_goal_shut(dungeon) { return none }
  played = Walkthrough { steps: player.steps, backtracking: player.backtracking }
  proof needs_a_way_through(dungeon, key_rooms, played)
  played
}

// The required rooms that no player could enter before the goal. It stays shut until they all have
// been, so carrying on past it helps with none of them.
pub fn cut_off_rooms(dungeon: Dungeon, key_rooms: [RoomId]) -> List<RoomId> {
  claim every room: RoomId {
    result.has(room)
      == (dungeon.required.has(room) and not can_enter_past_goal(dungeon, key_rooms, room))
  }

  if dungeon.required.is_empty() { return [] }  // This only saves a walk.
  player = explore(dungeon, key_rooms)
  proof stays_accessible(dungeon, key_rooms, player.steps)
  dungeon.required.filter(room => not player.visited[Int(room)])
}

// Plays until the player is in the goal's room, or is stuck.
fn explore(dungeon: Dungeon, key_rooms: [RoomId]) -> Player {
  claim result.has_played_fair(dungeon, key_rooms)
  claim heads_for_nearest(dungeon, key_rooms, result.steps)
  claim result.has_missed_nothing(dungeon, key_rooms)

  var is_wanted = List.filled(dungeon.rooms.size, false)
  for room in key_rooms + dungeon.required { is_wanted[Int(room)] = true }
  is_wanted[Int(dungeon.goal)] = true

  var player = Player { here: dungeon.start, visited: List.filled(dungeon.rooms.size, false) }
  player.visited[Int(dungeon.start)] = true

  // There may be a leg for every room, so a leg mustn't go through all the rooms or required ones.
  var trail = Trail { entered_by: List.filled(dungeon.rooms.size, none) }
  var unseen = copy dungeon.required  // The others have been visited, and some of these may be.
  while player.here != dungeon.goal {
    // The steps so far are legal, so they solve the dungeon once they reach the goal.
    invariant player.has_played_fair(dungeon, key_rooms)

    // Each pass adds one leg, by a shortest route.
    invariant heads_for_nearest(dungeon, key_rooms, player.steps)

    while unseen.last() is some(room) and player.visited[Int(room)] { _ = unseen.pop() }
    is_goal_shut = not unseen.is_empty()
    route = player.route_to_nearest(dungeon, key_rooms, is_wanted, is_goal_shut, edit trail)
      else return player

    proof add_leg(dungeon, key_rooms, player.steps, route)
    player.follow(dungeon, key_rooms, route)
  }

  // The loop doesn't run at all for a player who starts in the goal, so that case is argued here.
  proof is_done(player, dungeon, key_rooms)
  player
}

type Player { here: RoomId, visited: List<Bool>, steps: List<Door> = [], backtracking: Size = 0 }

spec fn Player.has_played_fair(self, dungeon: Dungeon, key_rooms: [RoomId]) -> Bool {
  is_legal(dungeon, key_rooms, @steps)
    and @here == room_after(dungeon.start, @steps)
    and @backtracking == revisits(dungeon.start, @steps)
    and @has_been_in(dungeon.goal) == (@here == dungeon.goal)
    and every room: RoomId {
      @has_been_in(room) == has_visited(dungeon.start, @steps, room)
    }
}

// The player has been in the goal and in each required room, unless no player could get there.
spec fn Player.has_missed_nothing(self, dungeon: Dungeon, key_rooms: [RoomId]) -> Bool {
  (@here == dungeon.goal or not can_finish(dungeon, key_rooms)) and every room in dungeon.required {
    @has_been_in(room) or not can_enter_past_goal(dungeon, key_rooms, room)
  }
}

spec fn Player.has_been_in(self, room: RoomId) -> Bool { @visited.get(Int(room)) == true }

spec fn Player.may_use(self, dungeon: Dungeon, key_rooms: [RoomId], door: Door) -> Bool {
  door.from != dungeon.goal
    and is_among(door, dungeon.doors.drawn)
    and (door.to != dungeon.goal or has_visited_required(dungeon, @steps))
    and if door.key is some(key) { key_rooms.get(Int(key)) is some(room) and @has_been_in(room) }
}

fn Player.follow(edit self, dungeon: Dungeon, key_rooms: [RoomId], route: [Door]) {
  proved require @has_played_fair(dungeon, key_rooms) and is_route(@here, route)
  proved require every door in route { @may_use(dungeon, key_rooms, door) }
  claim @has_played_fair(dungeon, key_rooms) and @steps == old @steps + route

  for step in route {
    if @visited[Int(step.to)] { @backtracking += 1 }
    @visited[Int(step.to)] = true
    @steps.push(step)
    @here = step.to
  }
}

fn Player.is_goal_shut(self, dungeon: Dungeon) -> Bool {
  claim result == any room in dungeon.required { not @has_been_in(room) }

  dungeon.required.any(room => not @visited[Int(room)])
}

// The player holds the keys of every room that they've visited.
fn Player.can_open(self, key_rooms: [RoomId], door: Door) -> Bool {
  key = door.key else return true
  @visited[Int(key_rooms[Int(key)])]
}

// The rooms that a search has found, in order, and the door by which it entered each but the first.
type Trail { entered_by: List<Door?>, found: List<RoomId> = [] }
  claim every at, entry in @entered_by {
    if entry is some(door) { Int(door.to) == at and @found.has(door.to) }
  }

// This takes only as long as the last search did.
fn Trail.restart(edit self, here: RoomId) {
  claim @found == [here] and every entry in @entered_by { entry is none }

  for room in @found { @entered_by[Int(room)] = none }
  @found.clear()
  @found.push(here)
}

fn Trail.enter(edit self, door: Door) {
  @entered_by[Int(door.to)] = door
  @found.push(door.to)
}

// Searches breadth first for a room that's wanted and not yet visited.
fn Player.route_to_nearest(
  self,
  dungeon: Dungeon,
  key_rooms: [RoomId],
  is_wanted: [Bool],
  is_goal_shut: Bool,
  edit trail: Trail,
) -> List<Door>? {
  proved require @has_played_fair(dungeon, key_rooms) and @here != dungeon.goal
  proved require every room: RoomId { is_in(is_wanted, room) == is_stop(dungeon, key_rooms, room) }

  proved require is_wanted.size == dungeon.rooms.size and Int(@here) < dungeon.rooms.size
  proved require trail.entered_by.size == dungeon.rooms.size
  proved require is_goal_shut == any room in dungeon.required { not @has_been_in(room) }
  claim if result is some(route) { is_shortest_leg(dungeon, key_rooms, @steps, route) }
  claim if result is none { @has_missed_nothing(dungeon, key_rooms) }
  claim if result is some(route) {
    is_route(@here, route) and every door in route { @may_use(dungeon, key_rooms, door) }
  }

  trail.restart(@here)
  var next = 0  // The rooms that were found from this one on are the queue.

  // For the proof, `search` follows the trail, and knows how far away each room is.
  spec var search = Search.begun(self, dungeon, key_rooms, trail.entered_by)
  while next < trail.found.size {
    invariant search.mirrors(self, dungeon, key_rooms, trail, next) and search.has_tried_all()

    room = trail.found[next]
    next += 1
    if is_wanted[Int(room)] and not @visited[Int(room)] {
      route = trace_route(trail.entered_by, @here, room)
      proof is_nearest(search, route)
      return route
    }

    spec search = search.popped()
    exits = dungeon.doors.out_of(room)
    for tried, door in exits {
      invariant search.is_trying(room, exits[..tried])

      if is_goal_shut and door.to == dungeon.goal { continue }
      if door.to != @here
          and trail.entered_by[Int(door.to)] is none
          and @can_open(key_rooms, door) {
        spec search = search.entered(door, exits[..tried])
        trail.enter(door)
      }
    }
  }

  proof is_stuck(search)
  none
}

fn trace_route(entered_by: [Door?], from: RoomId, to: RoomId) -> List<Door> {
  proved require every at, entry in entered_by {
    if entry is some(door) { Int(door.to) == at }
  }

  claim is_route(from, result)
    and room_after(from, result) == to
    and every door in result { entered_by.get(Int(door.to)) == some(some(door)) }

  var backward = List<Door>(), room = to
  while room != from {
    invariant to == if backward.first() is some(last) { last.to } else { room }
    invariant every at, door in backward {
      entered_by.get(Int(door.to)) == some(some(door))
        and door.from == if at + 1 == backward.size { room } else { backward[at + 1].to }
    }

    door = entered_by[Int(room)] else panic("the search entered each room on the route")
    backward.push(door)
    room = door.from
  }

  backward.reverse()
  backward
}
