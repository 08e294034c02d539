# Notes

## Rules that must always hold
1. My walkthrough goes from the start to the goal through doors that I drew, and opens each door only after collecting its key.
2. Each key appears exactly once, and no two keys share a chest.
3. A key that I pinned never moves.
4. The result is never further from my target than an old placement that lets the player visit every required room and then the goal.
5. The backtracking and the tests that I'm shown are the true counts.
6. I'm told that my dungeon can't be finished only if no placement lets the player visit every required room and then the goal. With `--empty-start`, only placements with an empty start count, so the option never refuses a dungeon that can be finished with one. Running out of tests (exit 3) isn't a refusal.
7. A `#` never cuts a word short without my being told.
8. My walkthrough enters every required room before it first enters the goal.
9. With `--empty-start`, my result has no key in the start room.
10. A key is marked "(out of reach)" exactly if no player can enter its room without passing through the goal's room or using a key from it. A key in the goal's room is never marked, even if an old placement leaves the goal shut.

## Other rules
### The walk
- Until the player has entered every required room, they can't pass through the goal's room or take a key there. They head for the nearest key that they lack or required room that they haven't entered. The start counts as visited at once, and backtracking is counted over the whole walk.
- If two rooms are equally near, the player takes the way whose door comes first in the file.
- A room is beyond the goal if every route to it from the start passes through the goal's room, even with all doors unlocked. If the start is the goal, all the others are beyond it.
- Only the rooms that `visit` lines name are marked "(required)".

### Placing and exchanging
- The same file, options and seed always give the same output.
- Placing takes at most a test for each key and three more, in a dungeon that can be finished and has a chest in every room, or has no loops, pins, keys for several doors or required rooms. If it can be finished and has no loops, a side room with its own key and chest only adds a few tests for each wrong guess, wherever its lines are.
- Exchanging prefers the placement that's closer to the target, and keys out of reach only settle a tie. But no exchange puts more keys out of reach, even to come closer.
- Exchanging stops when the target is met with every key in reach, when the tests run out, or after a long run with no gain. It isn't tried if the chests are all in one room. A missed target isn't an error.
- With `--empty-start`, both methods work as though the start had no chest, so the old placement may change too. `chest` lines that name the start aren't a mistake, and no other room gains a chest.

### The old placement
- The old placement is taken up only if it's strictly closer to the target than the new search got, or if that search ran out of tests before it had a placement. Keys out of reach play no part in that choice. The search then carries on from it with any tests that are left, and the output says so. The old method's tests aren't added to the new one's.
- If only the old method runs out of tests, the output says so, and the new result is printed.
- The old method deals the keys as it would without required rooms. A placement that cuts some off isn't shuffled again or taken up. Those rooms are listed in the order that the doors first name them.

### Refusals and errors
- Unless there are more keys than chests, a refusal names a required room that's beyond the goal, or else one that pinned keys cut off, if there is one. Of several, it's the first that the doors name. A `visit` line for a room beyond the goal is refused with `--visit-all` too.
- With `--empty-start`, the message for exit 1 or 3 mentions the option. A key that's pinned in the start gives exit 1, whatever the limit on tests. That reason comes before all the others, and names the first such key that the doors name.
- An impossible dungeon gets exit 3, and not 1, if the tests run out before the search has ruled out every placement.
- Output that can't be written gives exit 2, but a closed pipe ends the program quietly with 141.

### The file
- Any kind of space separates words. A door can't join a room to itself. `chest` and `visit` lines may be repeated, and each `chest` line adds a chest.
- A `#` begins a comment only at the start of a line or after any kind of space, not counting invisible marks. One inside a word or at its end is a mistake, and the message gives the line's number and the word.
- Names are case-sensitive, but are the same if they differ only in how an accent was typed, or in invisible marks. They're shown as the first door to name them has them.
- The only invisible marks that tell names apart are an unbroken run of tags (U+E0020 to U+E007F) straight after the black flag (U+1F3F4). So the flags of England and Scotland are two names.
- A control character outside a comment is a mistake, unless it's a tab or a form feed. A mark that changes the direction of text counts as a control character, and not as an invisible mark.
