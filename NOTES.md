# Notes

## Rules that must always hold
1. My walkthrough goes from the start to the goal through doors that I drew, and opens each door only after collecting its key.
2. Each key appears exactly once, and no two keys share a chest.
3. A key that I pinned never moves.
4. The result is never further from my target than an old placement that lets the player visit every required room and then the goal.
5. The backtracking and the tests that I'm shown are the true counts.
6. I'm told that my dungeon can't be finished only if no placement lets the player visit every required room and then the goal. With `--empty-start`, only placements with an empty start count, so the option never refuses a dungeon that can be finished with one. Running out of tests (exit 3) isn't a refusal.
7. A `#` never cuts a word short without my being told.
8. My walkthrough enters every required room before it first enters the goal.
9. With `--empty-start`, my result has no key in the start room.
10. A key is marked "(out of reach)" exactly if no player can enter its room without passing through the goal's room or using a key from it. A key in the goal's room is never marked, even if an old placement leaves the goal shut.

## Other rules
- If two rooms are equally near, the player takes the way whose door comes first in the file.
- A key that neither the goal nor a required room needs may be out of reach, and the output marks it.
- Exchanging prefers the placement that's closer to the target, and keys out of reach only settle a tie. But no exchange puts more keys out of reach, even to come closer.
- Exchanging stops when the target is met with every key in reach, when the tests run out, or after a long run with no gain. It isn't tried if the chests are all in one room. A missed target isn't an error.
- The old placement is taken up only if it's strictly closer to the target than the new search got, or if that search ran out of tests before it had a placement. Keys out of reach play no part in that choice. The search then carries on from it with any tests that are left, and the output says so. The old method's tests aren't added to the new one's.
- If only the old method runs out of tests, the output says so, and the new result is printed.
- Placing and exchanging keep every required room in reach before the goal, even if that misses the target.
- An old placement that cuts off required rooms isn't shuffled again, and the search never carries on from it. The rooms are listed in the order that the doors first name them. If the new method has run out of tests too, the exit code is 3.
- Unless there are more keys than chests, a refusal names a required room that's beyond the goal, or else one that pinned keys cut off, if there is one. Of several, it's the first that the doors name. A `visit` line for a room beyond the goal is refused with `--visit-all` too.
- With `--empty-start`, a key that's pinned in the start can neither move nor stay, so that's exit 1, whatever the limit on tests. This reason comes before all the others, and of several such keys, it names the first that the doors name.
- If there are no keys, or all are pinned, required rooms don't change the counts of tests.
- An impossible dungeon gets exit 3, and not 1, if the tests run out before the search has ruled out every placement.
- The same file, options and seed always give the same output.
- Names are case-sensitive, and can't hold control characters. A door can't join a room to itself.
- A mark that changes the direction of text counts as a control character, and not as an invisible mark, so it's refused even just before a comment.
- Any kind of space separates words. Names are the same if they differ only in how an accent was typed, or in invisible marks other than a flag's tags, and are shown as the first door to name them has them.
