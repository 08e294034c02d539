// Keeps keys out of the start room, by taking its chests away before either method sees them.
import ./backward { finishes, is_impossible }
import ./dungeon { ChestId, Dungeon }
import ./placement { Placement }

// **No key is in the start room.**
pub spec fn holds_for(placement: Placement, dungeon: Dungeon) -> Bool {
  every room in placement.key_rooms(dungeon) { room != dungeon.start }
}

// **No placement with an empty start finishes this dungeon.**
pub spec fn is_ruled_out(drawn: Dungeon) -> Bool {
  every placement: Placement {
    not (finishes(placement, drawn) and holds_for(placement, drawn))
  }
}

// A pinned key never moves, so one in the start leaves no placement to look for.
pub data PinnedInStart { key: Text }

pub fn clear(drawn: Dungeon) -> Dungeon {
  claim if succeeds {
    result.has_layout_of(drawn)
      and result.chests == drawn.chests.filter(room => room != drawn.start)
      and keeps_pinned_rooms(drawn, result)
  }

  claim if fails or is_impossible(result) { is_ruled_out(drawn) }

  if drawn.keys.first_where(key => drawn.is_pinned_in_start(key)) is some(key) {
    fail PinnedInStart { key: key.name }
  }

  cleared = drawn.without_start_chests()
  prove every placement: Placement {
    if finishes(placement, drawn) and holds_for(placement, drawn) { not is_impossible(cleared) }
  } by {
    still_finishes(placement, drawn, cleared)
  }

  cleared
}

spec fn keeps_pinned_rooms(drawn: Dungeon, cleared: Dungeon) -> Bool {
  cleared.keys.size == drawn.keys.size and every at, key in cleared.keys {
    key.name == drawn.keys[at].name
      and key.pin.map(chest => cleared.chests.get(Int(chest)))
        == drawn.keys[at].pin.map(chest => drawn.chests.get(Int(chest)))
  }
}

// A placement with an empty start still finishes once its chests are renumbered.
proof fn still_finishes(placement: Placement, drawn: Dungeon, cleared: Dungeon) {
  require finishes(placement, drawn), holds_for(placement, drawn), cleared.is_renumbered_from(drawn)
  require cleared.has_layout_of(drawn)
  claim not is_impossible(cleared)

  moved = Placement {
    chests: placement.chests.map(chest => ChestId(drawn.kept_before(Int(chest)))),
  }

  // Renumbering keeps the chests apart, and the pins in place.
  prove moved.fits(cleared)

  // Whether a placement finishes depends only on the keys' rooms.
  prove moved.key_rooms(cleared) == placement.key_rooms(drawn)
}
