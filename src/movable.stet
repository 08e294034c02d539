// What an exchange may touch, without moving a pinned key.
import ./dungeon { ChestId, Dungeon, KeyId }

// A dungeon's loose keys and free chests.
pub type Movable {
  pub readonly dungeon: read Dungeon,
  pub readonly keys: List<KeyId>,
  pub readonly chests: List<ChestId>,
}
  claim every key in @keys { @dungeon.is_loose(key) }
  claim every chest in @chests { @dungeon.is_free(chest) }

pub fn Movable.of(dungeon: Dungeon) -> Movable {
  Movable { dungeon, keys: dungeon.loose_keys(), chests: dungeon.free_chests() }
}
