import ./dungeon { ChestId, RoomId }
import ./model
import ./samples { chest_rooms }

const hall = "start a\ngoal z\ndoor a b\ndoor b c red\ndoor c z gold\n"

fn cleared(text: Str) -> Dungeon { clear(samples.parsed(text)) }

test "the start loses all of its chests, and no other room gains one" {
  expect chest_rooms(cleared(hall)) == "b c"
  expect chest_rooms(cleared("{hall}chest a\nchest c\nchest a\nchest b\nchest c")) == "c b c"
  expect chest_rooms(cleared("{hall}chest a")) == ""
  expect chest_rooms(cleared("start a\ngoal a\ndoor a b\nchest a\nchest b")) == "b"
}

test "a pinned key keeps its room and its own chest" {
  expect cleared("{hall}chest a\nchest a\nchest b\npin gold c\npin red b")
    == samples.parsed("{hall}chest b\npin gold c\npin red b")
}

test "a key that's pinned in the start is named" {
  expect cleared("{hall}pin red b\npin gold a") fails PinnedInStart { key: "gold" }
  expect cleared("{hall}pin gold a\npin red a") fails PinnedInStart { key: "red" }
}

// Each key's room, in every placement that finishes.
fn solved_rooms(dungeon: Dungeon) -> List<List<RoomId>> {
  model.solutions(dungeon).map(chests => chests.map(chest => dungeon.chests[chest]))
}

test "the solutions that are left are just those with an empty start" (seed: u32) {
  drawn = samples.small(seed, has_visits: each(false, true))
  wanted = solved_rooms(drawn).filter(rooms => not rooms.has(drawn.start))
  expect (solved_rooms(clear(drawn)) catch PinnedInStart(_) { [] }) == wanted
}
