/* The course's old module. It tests whether a dungeon can be finished, and reshuffles the keys
 * until it can. Rooms, keys and chests are numbered from 0, and a number out of range aborts. */
#ifndef KEYSHUFFLE_H
#define KEYSHUFFLE_H

#include <stdbool.h>
#include <stdint.h>

#define KS_NONE (-1)

/* A door leads both ways. Its key is KS_NONE if it isn't locked. */
typedef struct { int64_t from, to, key; } ks_door;

typedef struct ks_dungeon ks_dungeon;

/* Copies the doors. Like the other functions, it aborts if memory runs out. */
ks_dungeon *ks_open(int64_t room_count, int64_t key_count, const ks_door *doors, int64_t door_count,
                    int64_t start, int64_t goal);
void ks_close(ks_dungeon *dungeon);

int64_t ks_room_count(const ks_dungeon *dungeon);
int64_t ks_key_count(const ks_dungeon *dungeon);

/* Says whether the goal can be reached. key_rooms has each key's room, or KS_NONE to leave it out. */
bool ks_test(ks_dungeon *dungeon, const int64_t *key_rooms);

/* Says for each room whether the latest test reached it. A test carries on past the goal. */
const bool *ks_reached(const ks_dungeon *dungeon);

/* Deals the keys into random chests, one to a chest, until ks_test passes or has failed max_tests
 * times. chest_rooms has each chest's room. pins has each key's fixed chest, or KS_NONE.
 * Sets *tests. If it returns true, key_chests has each key's chest. */
bool ks_shuffle(ks_dungeon *dungeon, const int64_t *chest_rooms, int64_t chest_count,
                const int64_t *pins, uint32_t seed, int64_t max_tests, int64_t *key_chests,
                int64_t *tests);

#endif
