// Guesses which key the backward search should try next. A poor guess only costs tests.
//
// Each key uses up a chest, and its doors may lead to more. So the search does well to open what
// pays its chests back, then the way to the goal, and only then the rest. That never leads to a
// dead end if the dungeon has no loops, no pins and a key for each locked door.
//
// While the goal is shut, the ways to it and to the required rooms all have to be opened, even at a
// loss. Those that give the most chests back at their ends go first.
import ./dungeon { Dungeon, KeyId, RoomId }

// Sorts the keys that a player could use next, so that the most promising one is last.
pub fn best_last(
  dungeon: Dungeon,
  keys: [KeyId],
  held: [KeyId],
  spare_chests: Int,
  is_goal_shut: Bool,
) -> List<KeyId> {
  claim is_permutation(result, keys)

  if keys.size <= 1 { return keys }
  payoffs = payoffs_by_key(dungeon, survey(dungeon, held, is_goal_shut), spare_chests)
  keys.sorted_by(key => promise(payoffs[Int(key)], spare_chests))
}

// Higher is better. The goal waits for any other payoff that's affordable, since those chests keep
// more keys in reach.
fn promise(payoff: Payoff?, spare_chests: Int) -> (Int, Int) {
  match payoff {
    none => (0, 0)
    some(it) if it.needs > spare_chests => (1, 0)
    some(it) if it.gain < 0 => (2, it.given_back())
    some(it) if it.has_goal => (2, 0)
    some(_) => (3, 0)
  }
}

// Doors that can be opened in turn by a player who has `needs` chests to spare, and that leave the
// player with `gain` more than before. That's negative only if they have to be opened.
type Payoff { needs: Int, gain: Int, has_goal: Bool, is_required: Bool }

// The chests that are left to a player who had just enough.
fn Payoff.given_back(self) -> Int { @needs + @gain }

fn Payoff.followed_by(self, next: Payoff) -> Payoff {
  Payoff {
    needs: max(@needs, next.needs - @gain),
    gain: @gain + next.gain,
    has_goal: @has_goal or next.has_goal,
    is_required: @is_required,
  }
}

// Gains come before losses, and the cheapest of them first.
fn Payoff.turn(self) -> (Int, Int) {
  if @gain >= 0 { (0, @needs) } else { (1, -@given_back()) }
}

fn is_sooner(a: Payoff, b: Payoff) -> Bool { a.turn() < b.turn() }

// Works back from the farthest wings. A key has no payoff if what's behind it never makes up for
// the chests that it uses, and isn't required.
fn payoffs_by_key(dungeon: Dungeon, wings: [Wing], spare_chests: Int) -> List<Payoff?> {
  var payoffs = List<Payoff?>.filled(dungeon.keys.size, none)
  var beyond = List.filled_by(wings.size, _ => Heap<Payoff>())
  for at, wing in reverse wings {
    key = wing.key else continue

    // The goal is worth any number of keys.
    gain = wing.chests - 1 + if wing.has_goal { dungeon.keys.size } else { 0 }
    var payoff = Payoff { needs: 1, gain, has_goal: wing.has_goal, is_required: wing.is_required }
    var later = replace(edit beyond[at], Heap())
    while later.peek() is some(next) and not is_sooner(payoff, next) {
      longer = payoff.followed_by(next)

      // A detour that can't be afforded mustn't hold up a way that's required.
      if not payoff.is_required or next.is_required or longer.needs <= spare_chests {
        payoff = longer
      }

      later.pop(is_sooner)
    }

    if payoff.gain < 0 and not payoff.is_required { continue }
    payoffs[Int(key)] = payoff
    later.push(payoff, is_sooner)
    merge(edit beyond[wing.parent], later)
  }

  payoffs
}

// Moving the smaller heap keeps a long passage from moving the same payoffs at every door.
fn merge(edit heap: Heap<Payoff>, take other: Heap<Payoff>) {
  if other.size > heap.size { swap(edit heap, edit other) }
  for payoff in other.unordered() { heap.push(payoff, is_sooner) }
}

// The rooms that one more loose key opens. Its door was first met in the wing numbered `parent`.
// The first wing has no key, and is what's open already.
type Wing {
  key: KeyId?,
  parent: Size,
  chests: Int = 0,
  has_goal: Bool = false,     // It has the goal, and that isn't shut.
  is_required: Bool = false,  // It leads to the shut goal, or to a required room.
}

// Explores as a player would who is handed each loose key in the order that its doors are met.
fn survey(dungeon: Dungeon, held: [KeyId], is_goal_shut: Bool) -> List<Wing> {
  var chests_in = List.filled(dungeon.rooms.size, 0)
  var pinned_in = List.filled(dungeon.rooms.size, List<KeyId>())
  for room in dungeon.chests { chests_in[Int(room)] += 1 }
  for id: KeyId, key in dungeon.keys {
    chest = key.pin else continue
    chests_in[Int(dungeon.chests[chest])] -= 1
    pinned_in[Int(dungeon.chests[chest])].push(id)
  }

  var is_held = List.filled(dungeon.keys.size, false)
  for key in held { is_held[Int(key)] = true }

  var is_required = List.filled(dungeon.rooms.size, false)
  for room in dungeon.required + [dungeon.goal] { is_required[Int(room)] = is_goal_shut }

  var is_entered = List.filled(dungeon.rooms.size, false)
  var waiting_for = List.filled(dungeon.keys.size, List<RoomId>())
  var wings: List<Wing> = [Wing { key: none, parent: 0 }], open: List<RoomId> = [dungeon.start]
  var at = 0
  while at < wings.size {
    if wings[at].key is some(key) {
      is_held[Int(key)] = true
      open.extend(waiting_for[Int(key)])
    }

    while open.pop() is some(room) {
      if replace(edit is_entered[Int(room)], true) { continue }
      if is_required[Int(room)] { wings[at].is_required = true }
      if is_goal_shut and room == dungeon.goal { continue }
      wings[at].chests += chests_in[Int(room)]
      if room == dungeon.goal { wings[at].has_goal = true }
      for key in pinned_in[Int(room)] {
        is_held[Int(key)] = true
        open.extend(waiting_for[Int(key)])
      }

      for door in dungeon.doors.out_of(room) {
        if door.key is some(key) and not is_held[Int(key)] {
          if waiting_for[Int(key)].is_empty() and dungeon.keys[key].pin is none {
            wings.push(Wing { key, parent: at })
          }

          waiting_for[Int(key)].push(door.to)
        } else {
          open.push(door.to)
        }
      }
    }

    at += 1
  }

  for later in reverse 1..wings.size {
    if wings[later].is_required { wings[wings[later].parent].is_required = true }
  }

  wings
}
