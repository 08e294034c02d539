// Guesses which key the backward search should try next. A poor guess only costs tests.
//
// Each key uses up a chest, and its doors may lead to more. So the search does well to open what
// pays its chests back, then the way to the goal, and only then the rest. That never leads to a
// dead end if the dungeon has no loops, no pins and a key for each locked door.
import ./dungeon { Dungeon, KeyId, RoomId }

// Sorts the keys that a player could use next, so that the most promising one is last.
pub fn best_last(dungeon: Dungeon, keys: [KeyId], held: [KeyId], spare_chests: Int) -> List<KeyId> {
  claim is_permutation(result, keys)

  if keys.size <= 1 { return keys }
  payoffs = payoffs_by_key(dungeon, held)
  keys.sorted_by(key => promise(payoffs[Int(key)], spare_chests))
}

// Higher is better. The goal waits for any other payoff that's affordable, since those chests keep
// more keys in reach.
fn promise(payoff: Payoff?, spare_chests: Int) -> Int {
  match payoff {
    none => 0
    some(it) if it.needs > spare_chests => 1
    some(it) if it.has_goal => 2
    some(_) => 3
  }
}

// Doors that can be opened in turn by a player who has `needs` chests to spare, and that leave the
// player with `gain` more than before.
type Payoff { needs: Int, gain: Int, has_goal: Bool }

fn Payoff.followed_by(self, next: Payoff) -> Payoff {
  Payoff {
    needs: max(@needs, next.needs - @gain),
    gain: @gain + next.gain,
    has_goal: @has_goal or next.has_goal,
  }
}

fn needs_less(a: Payoff, b: Payoff) -> Bool { a.needs < b.needs }

// Works back from the farthest wings. A key has no payoff if what's behind it never makes up for
// the chests that it uses.
fn payoffs_by_key(dungeon: Dungeon, held: [KeyId]) -> List<Payoff?> {
  wings = survey(dungeon, held)
  var payoffs = List<Payoff?>.filled(dungeon.keys.size, none)
  var beyond = List.filled_by(wings.size, _ => Heap<Payoff>())
  for at, wing in reverse wings {
    key = wing.key else continue

    // The goal is worth any number of keys.
    gain = wing.chests - 1 + if wing.has_goal { dungeon.keys.size } else { 0 }
    var payoff = Payoff { needs: 1, gain, has_goal: wing.has_goal }
    var later = replace(edit beyond[at], Heap())
    while later.peek() is some(next) and (payoff.gain < 0 or next.needs <= payoff.needs) {
      payoff = payoff.followed_by(next)
      later.pop(needs_less)
    }

    if payoff.gain < 0 { continue }
    payoffs[Int(key)] = payoff
    later.push(payoff, needs_less)
    merge(edit beyond[wing.parent], later)
  }

  payoffs
}

// Moving the smaller heap keeps a long passage from moving the same payoffs at every door.
fn merge(edit heap: Heap<Payoff>, take other: Heap<Payoff>) {
  if other.size > heap.size { swap(edit heap, edit other) }
  for payoff in other.unordered() { heap.push(payoff, needs_less) }
}

// The rooms that one more loose key opens. Its door was first met in the wing numbered `parent`.
// The first wing has no key, and is what's open already.
type Wing { key: KeyId?, parent: Size, chests: Int = 0, has_goal: Bool = false }

// Explores as a player would who is handed each loose key in the order that its doors are met.
fn survey(dungeon: Dungeon, held: [KeyId]) -> List<Wing> {
  var chests_in = List.filled(dungeon.rooms.size, 0)
  var pinned_in = List.filled(dungeon.rooms.size, List<KeyId>())
  for room in dungeon.chests { chests_in[Int(room)] += 1 }
  for id: KeyId, key in dungeon.keys {
    chest = key.pin else continue
    chests_in[Int(dungeon.chests[chest])] -= 1
    pinned_in[Int(dungeon.chests[chest])].push(id)
  }

  var is_held = List.filled(dungeon.keys.size, false)
  for key in held { is_held[Int(key)] = true }

  var is_entered = List.filled(dungeon.rooms.size, false)
  var waiting_for = List.filled(dungeon.keys.size, List<RoomId>())
  var wings: List<Wing> = [Wing { key: none, parent: 0 }], open: List<RoomId> = [dungeon.start]
  var at = 0
  while at < wings.size {
    if wings[at].key is some(key) {
      is_held[Int(key)] = true
      open.extend(waiting_for[Int(key)])
    }

    while open.pop() is some(room) {
      if replace(edit is_entered[Int(room)], true) { continue }
      wings[at].chests += chests_in[Int(room)]
      if room == dungeon.goal { wings[at].has_goal = true }
      for key in pinned_in[Int(room)] {
        is_held[Int(key)] = true
        open.extend(waiting_for[Int(key)])
      }

      for door in dungeon.doors.out_of(room) {
        if door.key is some(key) and not is_held[Int(key)] {
          if waiting_for[Int(key)].is_empty() and dungeon.keys[key].pin is none {
            wings.push(Wing { key, parent: at })
          }

          waiting_for[Int(key)].push(door.to)
        } else {
          open.push(door.to)
        }
      }
    }

    at += 1
  }

  wings
}
