#include "keyshuffle.h"

#include <stdlib.h>
#include <string.h>

/* One side of a door. It's in two linked lists: its room's exits, and those that wait for its key. */
typedef struct { int64_t to, key, next_in_room, next_waiting; } door_side;

struct ks_dungeon {
  int64_t room_count, key_count, start, goal;
  door_side *exits;
  int64_t *first_exit; /* by room */

  /* The rest is scratch space, which each test fills afresh. */
  bool *reached;          /* by room */
  bool *held;             /* by key */
  int64_t *first_key;     /* by room: a list of the keys that lie there */
  int64_t *next_key;      /* by key */
  int64_t *first_waiting; /* by key: a list of the exits that were met before it was found */
  int64_t *queue, queue_size;
};

static void *allocate(int64_t count, size_t item_size) {
  void *items = calloc(count + 1, item_size); /* calloc may return NULL for no items. */
  if (!items) abort();
  return items;
}

static int64_t checked(int64_t number, int64_t count) {
  if (number < 0 || number >= count) abort();
  return number;
}

static void empty_lists(int64_t *heads, int64_t count) {
  for (int64_t i = 0; i < count; i++) heads[i] = KS_NONE;
}

static void add_exit(ks_dungeon *d, int64_t number, int64_t from, int64_t to, int64_t key) {
  d->exits[number] = (door_side){.to = to, .key = key, .next_in_room = d->first_exit[from]};
  d->first_exit[from] = number;
}

ks_dungeon *ks_open(int64_t room_count, int64_t key_count, const ks_door *doors, int64_t door_count,
                    int64_t start, int64_t goal) {
  ks_dungeon *d = allocate(1, sizeof *d);
  *d = (ks_dungeon){
      .room_count = room_count,
      .key_count = key_count,
      .start = checked(start, room_count),
      .goal = checked(goal, room_count),
      .exits = allocate(2 * door_count, sizeof(door_side)),
      .first_exit = allocate(room_count, sizeof(int64_t)),
      .reached = allocate(room_count, sizeof(bool)),
      .held = allocate(key_count, sizeof(bool)),
      .first_key = allocate(room_count, sizeof(int64_t)),
      .next_key = allocate(key_count, sizeof(int64_t)),
      .first_waiting = allocate(key_count, sizeof(int64_t)),
      .queue = allocate(room_count, sizeof(int64_t)),
  };

  empty_lists(d->first_exit, room_count);
  for (int64_t i = 0; i < door_count; i++) {
    int64_t from = checked(doors[i].from, room_count), to = checked(doors[i].to, room_count);
    int64_t key = doors[i].key == KS_NONE ? KS_NONE : checked(doors[i].key, key_count);
    add_exit(d, 2 * i, from, to, key);
    add_exit(d, 2 * i + 1, to, from, key);
  }
  return d;
}

void ks_close(ks_dungeon *d) {
  free(d->exits);
  free(d->first_exit);
  free(d->reached);
  free(d->held);
  free(d->first_key);
  free(d->next_key);
  free(d->first_waiting);
  free(d->queue);
  free(d);
}

int64_t ks_room_count(const ks_dungeon *d) { return d->room_count; }
int64_t ks_key_count(const ks_dungeon *d) { return d->key_count; }
const bool *ks_reached(const ks_dungeon *d) { return d->reached; }

static void reach(ks_dungeon *d, int64_t room) {
  if (d->reached[room]) return;
  d->reached[room] = true;
  d->queue[d->queue_size++] = room;
}

static void take_keys(ks_dungeon *d, int64_t room) {
  for (int64_t key = d->first_key[room]; key != KS_NONE; key = d->next_key[key]) {
    d->held[key] = true;
    for (int64_t i = d->first_waiting[key]; i != KS_NONE; i = d->exits[i].next_waiting) {
      reach(d, d->exits[i].to);
    }
  }
}

static void try_exits(ks_dungeon *d, int64_t room) {
  for (int64_t i = d->first_exit[room]; i != KS_NONE; i = d->exits[i].next_in_room) {
    door_side *side = &d->exits[i];
    if (side->key == KS_NONE || d->held[side->key]) {
      reach(d, side->to);
    } else {
      side->next_waiting = d->first_waiting[side->key];
      d->first_waiting[side->key] = i;
    }
  }
}

bool ks_test(ks_dungeon *d, const int64_t *key_rooms) {
  memset(d->reached, 0, d->room_count * sizeof(bool));
  memset(d->held, 0, d->key_count * sizeof(bool));
  empty_lists(d->first_key, d->room_count);
  empty_lists(d->first_waiting, d->key_count);
  for (int64_t key = 0; key < d->key_count; key++) {
    if (key_rooms[key] == KS_NONE) continue;
    int64_t room = checked(key_rooms[key], d->room_count);
    d->next_key[key] = d->first_key[room];
    d->first_key[room] = key;
  }

  d->queue_size = 0;
  reach(d, d->start);
  for (int64_t i = 0; i < d->queue_size; i++) {
    take_keys(d, d->queue[i]);
    try_exits(d, d->queue[i]);
  }
  return d->reached[d->goal];
}

/* Knuth's MMIX generator, so that a seed deals the same way on every machine. Its low bits are poor. */
static int64_t random_below(uint64_t *state, int64_t count) {
  *state = *state * 6364136223846793005u + 1442695040888963407u;
  return (*state >> 32) % count;
}

/* Fills `chests` with those that no key is pinned to, and returns how many there are. */
static int64_t list_free_chests(int64_t chest_count, const int64_t *pins, int64_t key_count,
                                int64_t *chests) {
  bool *is_pinned = allocate(chest_count, sizeof(bool));
  for (int64_t key = 0; key < key_count; key++) {
    if (pins[key] != KS_NONE) is_pinned[checked(pins[key], chest_count)] = true;
  }

  int64_t count = 0;
  for (int64_t chest = 0; chest < chest_count; chest++) {
    if (!is_pinned[chest]) chests[count++] = chest;
  }
  free(is_pinned);
  return count;
}

bool ks_shuffle(ks_dungeon *d, const int64_t *chest_rooms, int64_t chest_count, const int64_t *pins,
                uint32_t seed, int64_t max_tests, int64_t *key_chests, int64_t *tests) {
  int64_t *key_rooms = allocate(d->key_count, sizeof(int64_t));
  int64_t *deck = allocate(chest_count, sizeof(int64_t));
  int64_t deck_size = list_free_chests(chest_count, pins, d->key_count, deck);
  int64_t loose_keys = 0;
  for (int64_t key = 0; key < d->key_count; key++) loose_keys += pins[key] == KS_NONE;

  uint64_t state = seed;
  bool can_finish = false;
  for (*tests = 0; loose_keys <= deck_size && !can_finish && *tests < max_tests; ++*tests) {
    int64_t dealt = 0;
    for (int64_t key = 0; key < d->key_count; key++) {
      key_chests[key] = pins[key];
      if (pins[key] == KS_NONE) {
        int64_t drawn = dealt + random_below(&state, deck_size - dealt);
        key_chests[key] = deck[drawn];
        deck[drawn] = deck[dealt];
        deck[dealt++] = key_chests[key];
      }
      key_rooms[key] = chest_rooms[key_chests[key]];
    }
    can_finish = ks_test(d, key_rooms);
  }

  free(deck);
  free(key_rooms);
  return can_finish;
}
