// Plays a dungeon. The player takes the shortest open route to the nearest key that they lack,
// required room that they haven't entered or the goal, until they enter the goal. Its room is shut
// while a required room is left. Ties go to the door that was drawn first.
import ./access { can_enter_past_goal, can_finish, confines_past_goal, is_in, none_left_out }
import ./dungeon { Door, Dungeon, RoomId, is_among }
import ./walkthrough {
  Walkthrough, add_leg, can_walk_back, has_visited, has_visited_required, heads_for_nearest,
  is_legal, is_next_stop, is_open, is_route, is_shortest_leg, is_stop, leads_to_a_stop,
  needs_a_way_through, revisits, room_after, stays_accessible,
}

part route, proofs/player, proofs/route

// Returns none if the player gets stuck.
pub fn play(dungeon: Dungeon, key_rooms: [RoomId]) -> Walkthrough? {
  claim if result is some(walkthrough) { walkthrough.is_by_the_rules(dungeon, key_rooms) }
  claim (result is not none) == can_finish(dungeon, key_rooms)

  player = explore(dungeon, key_rooms)
  if player.here != dungeon.goal or player.is_goal_shut() { return none }
  played = Walkthrough { steps: player.steps, backtracking: player.backtracking }
  proof needs_a_way_through(dungeon, key_rooms, played)
  played
}

// The required rooms that no player could enter before the goal. It stays shut until they all have
// been, so carrying on past it helps with none of them.
pub fn cut_off_rooms(dungeon: Dungeon, key_rooms: [RoomId]) -> List<RoomId> {
  claim every room: RoomId {
    result.has(room)
      == (dungeon.required.has(room) and not can_enter_past_goal(dungeon, key_rooms, room))
  }

  if dungeon.required.is_empty() { return [] }  // This only saves a walk.
  player = explore(dungeon, key_rooms)
  proof stays_accessible(dungeon, key_rooms, player.steps)
  dungeon.required.filter(room => not player.visited[Int(room)])
}

// Plays until the player is in the goal's room, or is stuck.
fn explore(dungeon: Dungeon, key_rooms: [RoomId]) -> Player {
  claim result.has_played_fair(dungeon, key_rooms) and result.knows_what_is_left(dungeon)
  claim heads_for_nearest(dungeon, key_rooms, result.steps)
  claim result.has_missed_nothing(dungeon, key_rooms)

  var is_wanted = List.filled(dungeon.rooms.size, false)
  for room in key_rooms { is_wanted[Int(room)] = true }
  for room in dungeon.required { is_wanted[Int(room)] = true }
  is_wanted[Int(dungeon.goal)] = true

  // There may be a leg for every room, so one trail serves them all.
  var player = Player(dungeon), trail = Trail(dungeon)
  while player.here != dungeon.goal {
    // The steps so far are legal, so they solve the dungeon once they reach the goal.
    invariant player.has_played_fair(dungeon, key_rooms) and player.knows_what_is_left(dungeon)

    // Each pass adds one leg, by a shortest route.
    invariant heads_for_nearest(dungeon, key_rooms, player.steps)

    route = player.route_to_nearest(dungeon, key_rooms, is_wanted, edit trail) else return player

    // A walk of shortest legs is still one with this leg on its end.
    proof add_leg(dungeon, key_rooms, player.steps, route)
    player.follow(dungeon, key_rooms, route)
  }

  // The loop doesn't run at all for a player who starts in the goal, so that case is argued here.
  proof is_done(player, dungeon, key_rooms)
  player
}

type Player {
  here: RoomId,
  visited: List<Bool>,
  left_to_visit: List<RoomId>,  // The required rooms, up to the last one that hasn't been visited.
  steps: List<Door> = [],
  backtracking: Size = 0,
}

fn Player.new(dungeon: Dungeon) -> Player {
  var player = Player {
    here: dungeon.start,
    visited: List.filled(dungeon.rooms.size, false),
    left_to_visit: dungeon.required,
  }

  player.visited[Int(dungeon.start)] = true
  player.cross_off_visited()
  player
}

fn Player.follow(edit self, dungeon: Dungeon, key_rooms: [RoomId], route: [Door]) {
  proved require @has_played_fair(dungeon, key_rooms) and is_route(@here, route)
  proved require @knows_what_is_left(dungeon)
  proved require every door in route { @may_use(dungeon, key_rooms, door) }
  claim @has_played_fair(dungeon, key_rooms) and @steps == old @steps + route
  claim @knows_what_is_left(dungeon)

  for step in route {
    if @visited[Int(step.to)] { @backtracking += 1 }
    @visited[Int(step.to)] = true
    @steps.push(step)
    @here = step.to
  }

  @cross_off_visited()
}

// Looking only at the end of the list keeps each leg from going through all the required rooms.
fn Player.cross_off_visited(edit self) {
  while @left_to_visit.last() is some(room) and @visited[Int(room)] { _ = @left_to_visit.pop() }
}

fn Player.is_goal_shut(self) -> Bool { not @left_to_visit.is_empty() }

// The player holds the keys of every room that they've visited.
fn Player.can_open(self, key_rooms: [RoomId], door: Door) -> Bool {
  key = door.key else return true
  @visited[Int(key_rooms[Int(key)])]
}
