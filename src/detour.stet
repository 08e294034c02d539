// Guesses exchanges that spare the player a detour. A poor guess only costs a test.
import random
import ./dungeon { ChestId, Dungeon, KeyId, RoomId }
import ./movable { Movable }
import ./placement { Placement }
import ./plan { Plan }

// Picks a key that lies off the way to the goal, and moves it onto the way to its door, as late as
// it can. If that displaces a key, that one is moved in the same way. Returns none if no key moved.
pub fn draw_cut(movable: Movable, plan: Plan, edit rng: random.Rng) -> Placement? {
  proved require plan.placement.fits(movable.dungeon)
  claim if result is some(placement) { placement.fits(movable.dungeon) }

  Movable { dungeon, keys, chests } = movable
  ways = Ways(dungeon, plan)
  to_goal = ways.steps_to(dungeon.goal)
  key_rooms = plan.placement.rooms(dungeon)
  var key = try rng.choice(keys.filter(each => to_goal[Int(key_rooms[Int(each)])] is none))

  // Each displaced key goes to the chest that the first one left, and stays if there's no better.
  left = plan.placement.chests[Int(key)]
  var placement = plan.placement
  while ways.chest_before_door(dungeon, placement, key, chests) is some(chest) {
    displaced = placement.chests.find(chest)
    placement = placement.exchanged(dungeon, left, chest)
    key = KeyId(displaced else break)
  }

  if placement == plan.placement { none } else { placement }
}

// What a walkthrough shows of the direct ways from the start.
type Ways {
  came_from: List<RoomId?>,  // The room from which the player first entered each one.
  first_use: List<Int>,      // The step at which each key is first used, or else the walk's end.
  door_rooms: List<RoomId>,  // Where the player is then.
}

fn Ways.new(dungeon: Dungeon, plan: Plan) -> Ways {
  steps = plan.walkthrough.steps
  var came_from = List<RoomId?>.filled(dungeon.rooms.size, none)
  var first_use = List.filled(dungeon.keys.size, steps.size)
  for at, step in reverse steps {
    if step.to != dungeon.start { came_from[Int(step.to)] = step.from }
    if step.key is some(key) { first_use[Int(key)] = at }
  }

  Ways {
    came_from,
    first_use,
    door_rooms: first_use.map(at => steps.get(at)?.from else dungeon.goal),
  }
}

// Numbers the rooms on the way to this one, backward from 0. The others get none.
fn Ways.steps_to(self, end: RoomId) -> List<Int?> {
  var steps = List<Int?>.filled(@came_from.size, none), next: RoomId? = end, count = 0
  while next is some(room) {
    steps[Int(room)] = count
    count += 1
    next = @came_from[Int(room)]
  }

  steps
}

// The last chest on the way to a key's door that's empty, or has a key that's needed later.
fn Ways.chest_before_door(
  self,
  dungeon: Dungeon,
  placement: Placement,
  key: KeyId,
  chests: [ChestId],
) -> ChestId? {
  claim if result is some(chest) { chests.has(chest) }

  var is_taken = List.filled(dungeon.chests.size, false)
  for other, chest in placement.chests {
    is_taken[Int(chest)] = @first_use[other] <= @first_use[Int(key)]
  }

  steps = @steps_to(@door_rooms[Int(key)])
  on_the_way = chests.filter_map(chest => {
    if is_taken[Int(chest)] { return none }
    (chest, try steps[Int(dungeon.chests[chest])])
  })

  on_the_way.min_by(((_, steps_to_door)) => steps_to_door)?.0
}
