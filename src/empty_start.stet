// Keeps keys out of the start room, by taking its chests away before either method sees them.
import ./backward { Impossible }
import ./dungeon { Dungeon }

// A pinned key never moves, so one in the start leaves no placement to look for.
pub fn clear(drawn: Dungeon) -> Dungeon {
  if drawn.keys.first_where(key => drawn.is_pinned_in_start(key)) is some(key) {
    fail Impossible.pinned_in_start(key.name)
  }

  drawn.without_start_chests()
}
