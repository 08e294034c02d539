import ./samples

test "a lost key, a spare one, a shared or unknown chest and a moved pin are refused" {
  dungeon = samples.parsed(samples.corridor(3) + "pin k2 r0")
  expect Placement.checked(dungeon, [ChestId(1), ChestId(0), ChestId(3)]) is not none

  wrong: List<List<Int>> = [[0, 1], [0, 1, 3, 2], [0, 0, 3], [3, 1, 3], [0, 4, 3], [0, 1, 2]]
  for chests in wrong {
    expect Placement.checked(dungeon, chests.map(chest => ChestId(chest))) is none
  }
}
