// A dungeon as a student drew it, before any key is placed.
import graph
import ./access { is_in }

pub type RoomId = index of Dungeon.rooms
pub type KeyId = index of Dungeon.keys
pub type ChestId = index of Dungeon.chests

pub type Dungeon {
  pub readonly rooms: List<Text>,
  pub readonly keys: List<DoorKey>,
  pub readonly chests: List<RoomId>,  // A chest holds one key, and a room may have several chests.
  pub readonly doors: Doors,
  pub readonly start: RoomId,
  pub readonly goal: RoomId,
  pub readonly visits: List<RoomId>,    // The rooms that `visit` lines name.
  pub readonly required: List<RoomId>,  // Those to enter before the goal, in the order of `rooms`.
}
  claim pins_are_apart(@keys, @chests.size)
  claim every room in @visits { @required.has(room) }

// Each pinned key has a chest of its own.
pub spec fn pins_are_apart(keys: [DoorKey], chest_count: Int) -> Bool {
  every at, key in keys {
    if key.pin is some(chest) {
      Int(chest) < chest_count and every other in 0..at { keys[other].pin != chest }
    }
  }
}

pub fn Dungeon.new(
  take rooms: List<Text>,
  take keys: List<DoorKey>,
  take chests: List<RoomId>,
  drawn: [Door],
  start: RoomId,
  goal: RoomId,
  take visits: List<RoomId>,
) -> Dungeon {
  proved require pins_are_apart(keys, chests.size)

  required = each_in_order(visits)
  Dungeon { doors: Doors(drawn, rooms.size), rooms, keys, chests, start, goal, visits, required }
}

// Says for each room whether it can be entered with all doors unlocked but the goal's room shut.
// The other rooms are the goal, unless the player starts there, and those beyond it.
pub fn Dungeon.before_goal(self) -> List<Bool> {
  claim is_in(result, @start) and every door in @doors.drawn {
    if not door.touches(@goal) { is_in(result, door.from) == is_in(result, door.to) }
  }

  found = graph.reachable([@start], from => {
    @doors.out_of(from).filter(door => not door.touches(@goal)).map(door => door.to)
  })

  prove every door: Door {
    if found.has(door.from) and is_among(door, @doors.drawn) and not door.touches(@goal) {
      found.has(door.to)
    }
  }

  var region = List.filled(@rooms.size, false)
  for room in found {
    invariant every other: RoomId {
      is_in(region, other) == (found.has(other) and not _rest.has(other))
    }

    region[Int(room)] = true
  }

  prove every room: RoomId { is_in(region, room) == found.has(room) }
  prove every door in @doors.drawn {
    is_among(door, @doors.drawn) and is_among(door.reversed(), @doors.drawn)
  }

  region
}

// Also requires every room but the goal and those beyond it.
pub fn Dungeon.require_all(edit self) {
  var required = copy @required
  for at, is_before in @before_goal() {
    if is_before and RoomId(at) != @goal { required.push(RoomId(at)) }
  }

  @required = each_in_order(required)
}

pub fn Dungeon.is_pinned_in_start(self, key: DoorKey) -> Bool {
  key.pin is some(chest) and @chests.get(Int(chest)) == @start
}

// The other chests keep their order, and the pins follow them to their new numbers.
pub fn Dungeon.without_start_chests(self) -> Dungeon {
  proved require every key in @keys { not @is_pinned_in_start(key) }
  claim result.has_layout_of(self)
  claim result.chests == @chests.filter(room => room != @start)
  claim result.is_renumbered_from(self)

  var chests = List<RoomId>(), new_ids = List<ChestId>()
  for done, room in @chests {
    invariant new_ids.size == done and chests.size == @kept_before(done)
    invariant every at, id in new_ids {
      Int(id) == @kept_before(at)
        and if @chests[at] != @start { chests.get(Int(id)) == @chests[at] }
    }

    new_ids.push(ChestId(chests.size))
    if room != @start { chests.push(room) }
  }

  keys = @keys.map(key => DoorKey { ..key, pin: key.pin.map(chest => new_ids[Int(chest)]) })
  Dungeon { ..copy self, keys, chests }
}

// They differ only in their chests and keys.
pub spec fn Dungeon.has_layout_of(self, other: Dungeon) -> Bool {
  @rooms == other.rooms
    and @doors.drawn == other.doors.drawn
    and @start == other.start
    and @goal == other.goal
    and @visits == other.visits
    and @required == other.required
}

// The number that a chest gets once the start's are gone.
pub spec fn Dungeon.kept_before(self, chest: Int) -> Int {
  @chests.first_items(max(chest, 0)).count(room => room != @start)
}

// The chests outside the start are in the same rooms under their new numbers, with the same pins.
pub spec fn Dungeon.is_renumbered_from(self, drawn: Dungeon) -> Bool {
  @keys.size == drawn.keys.size
    and (every at, room in drawn.chests {
      if room != drawn.start { @chests.get(drawn.kept_before(at)) == room }
    })
    and every at, key in drawn.keys {
      @keys[at].name == key.name and match key.pin {
        some(chest) => @keys[at].pin is some(pin) and Int(pin) == drawn.kept_before(Int(chest))
        none => @keys[at].pin is none
      }
    }
}

fn each_in_order(rooms: [RoomId]) -> List<RoomId> {
  claim every room: RoomId { result.has(room) == rooms.has(room) }

  Set.of(rooms).keys().sorted()
}

// A key opens every door that names it, and isn't used up. One that has no pin is called loose.
pub data DoorKey { name: Text, pin: ChestId? = none }

pub spec fn Dungeon.is_loose(self, key: KeyId) -> Bool {
  Int(key) < @keys.size and @keys[key].pin is none
}

pub fn Dungeon.loose_keys(self) -> List<KeyId> {
  claim every key: KeyId { result.has(key) == @is_loose(key) }
  claim result.all_distinct(key => key) and result.size == @keys.count(key => key.pin is none)

  var loose = List<KeyId>()
  for id: KeyId, key in @keys {
    if key.pin is none { loose.push(id) }
  }

  loose
}

pub spec fn Dungeon.is_free(self, chest: ChestId) -> Bool {
  Int(chest) < @chests.size and every key in @keys { key.pin != chest }
}

// The chests that no key is pinned to.
pub fn Dungeon.free_chests(self) -> List<ChestId> {
  claim every chest: ChestId { result.has(chest) == @is_free(chest) }
  claim result.all_distinct(chest => chest)

  pinned = Set.of(@keys.filter_map(key => key.pin))
  var free = List<ChestId>()
  for id: ChestId, _ in @chests {
    if not pinned.has(id) { free.push(id) }
  }

  free
}

// A door can be walked through either way. If it has a key, it's locked from both sides.
pub data Door { from: RoomId, to: RoomId, key: KeyId? }

pub fn Door.reversed(self) -> Door { Door { from: @to, to: @from, key: @key } }

pub fn Door.touches(self, room: RoomId) -> Bool { @from == room or @to == room }

// The doors that were drawn, with an index of those that lead out of each room.
pub type Doors { pub readonly drawn: List<Door>, exits: List<List<Door>> }
  claim every room, exits in @exits {
    every exit in exits { Int(exit.from) == room and is_among(exit, @drawn) }
  }
  claim every door in @drawn {
    is_listed(door, @exits) and is_listed(door.reversed(), @exits)
  }

spec fn is_listed(door: Door, exits: [List<Door>]) -> Bool {
  Int(door.from) < exits.size and exits[Int(door.from)].has(door)
}

pub spec fn is_among(step: Door, drawn: [Door]) -> Bool {
  any door in drawn {
    door.key == step.key
      and ((door.from == step.from and door.to == step.to)
        or (door.from == step.to and door.to == step.from))
  }
}

pub fn Doors.new(drawn: [Door], room_count: Size) -> Doors {
  claim result.drawn == drawn

  var exits = List.filled(room_count, List<Door>())
  for door in drawn {
    exits[Int(door.from)].push(door)
    exits[Int(door.to)].push(door.reversed())
  }

  Doors { drawn, exits }
}

// The doors of a room, in the order that they were drawn, each turned to lead out of it.
pub fn Doors.out_of(self, room: RoomId) -> [Door] {
  claim every exit in result { exit.from == room and is_among(exit, @drawn) }
  claim every exit: Door {
    if exit.from == room and is_among(exit, @drawn) { result.has(exit) }
  }

  @exits[Int(room)]
}
