// The glue between old_module.stet and the course's module.
// files: legacy
// cc: -Ilegacy legacy/keyshuffle.c
#include <stdlib.h>
#include "keyshuffle.h"
#include "stet.h"

static OldDungeon *old_module_OldDungeon_open(int64_t room_count, int64_t key_count, OldDoorList doors,
                                              int64_t start, int64_t goal) {
  ks_door *copies = stet_allocate(doors.size * sizeof *copies);
  for (size_t i = 0; i < doors.size; i++) {
    copies[i] = (ks_door){.from = doors.data[i].from, .to = doors.data[i].to, .key = doors.data[i].key};
  }
  return (OldDungeon *)ks_open(room_count, key_count, copies, doors.size, start, goal);
}

static void old_module_free_OldDungeon(OldDungeon *self) { ks_close((ks_dungeon *)self); }

static Verdict old_module_OldDungeon_test(OldDungeon *self, IntSlice key_rooms) {
  ks_dungeon *dungeon = (ks_dungeon *)self;
  if ((int64_t)key_rooms.size != ks_key_count(dungeon)) abort();

  Verdict verdict = {.can_finish = ks_test(dungeon, key_rooms.data)};
  stet_append(&verdict.accessible, ks_reached(dungeon), ks_room_count(dungeon));
  return verdict;
}

static Deal old_module_OldDungeon_shuffle(OldDungeon *self, IntSlice chest_rooms, IntSlice pins,
                                          uint32_t seed, int64_t max_tests) {
  ks_dungeon *dungeon = (ks_dungeon *)self;
  if ((int64_t)pins.size != ks_key_count(dungeon)) abort();

  Deal deal = {.key_chests = {.data = stet_allocate(pins.size * sizeof(int64_t)), .size = pins.size}};
  deal.has_passed = ks_shuffle(dungeon, chest_rooms.data, chest_rooms.size, pins.data, seed, max_tests,
                               deal.key_chests.data, &deal.tests);
  return deal;
}
