# Keys Before Their Doors

Places the keys in a dungeon so that the player backtracks about as much as you ask. It runs two methods, and prints each one's placement, its walkthrough and the tests that it needed.

- **The old method,** in C, reshuffles the keys until its tester says that the dungeon can be finished.
- **The new method** uses the same tester to place the keys backward from the goal, and then exchanges them to approach your target.

To build and run it, you need Stet and a C compiler. Keep the folder main.foreign beside the program.

    stet build
    tmp/main examples/castle.txt --target 8

That prints the following, shortened here.

    == Old method: shuffle until solvable ==
    Tests: 2
    Backtracking: 4 of 12 steps, 4 under the target of 8
    ...
    == New method: place backward, then exchange ==
    Tests: 29 (7 to place, 22 to exchange)
    Backtracking: 8 of 18 steps, on target

    Keys:
      gold    in vestry
      brass   in kitchen
      bone    in tower
      iron    in jail     (pinned)
      silver  in hall

    Walkthrough:
           start in gate
       1.  go to yard
       2.  go to hall, take the silver key
       3.  go to kitchen, take the brass key
       4.  unlock the brass door, go to cellar
       5.  go to jail, take the iron key
       6.  back to cellar
    ...

**Backtracking** is the number of steps into a room that the player has already been in, which are the "back to" lines. The player always heads for the nearest key that they lack, or for the goal if that's nearer. A **test** is one run of the C tester.

`--seed N` gives other placements. `--max-tests N` limits each method's tests, to 10,000 by default.

It exits with 1 if no placement can finish the dungeon, with 2 for a mistake in the options or the file, and with 3 if both methods ran out of tests before finding any placement.

## The dungeon file
Lines may come in any order, a name is one word, and `#` begins a comment. See examples/castle.txt.

| Line | Meaning |
|-|-|
| `door ROOM ROOM` | Joins two rooms, both ways. Every room has to be joined to the start. |
| `door ROOM ROOM KEY` | The same, but locked. A key opens every door that names it, and isn't used up. |
| `start ROOM`, `goal ROOM` | Where the player begins and ends. |
| `chest ROOM` | A place for one key. Repeat it for more. With no such line, every room but the goal has one. |
| `pin KEY ROOM` | Fixes a key in a room. It doesn't use up a chest. |

## What's proved, checked and tested
These are **proved** of the results that are handed over to be printed, whatever the C module answers:
- Each walkthrough goes from the start to the goal through the dungeon's doors, and passes a locked door only after visiting its key's room. Its backtracking is counted exactly.
- The new result is never further from the target than a successful old placement.
- Exchanging keys leaves each one in exactly one chest of its own, and never moves a pinned key.

These are **checked on every run,** and the program stops if one fails:
- The C shuffle's placement and the backward placement have each key exactly once, with the pinned keys in place.
- A placement that the C tester passed can really be walked.

These are **only tested:**
- Reading the file and wording the results. A test follows the printed walkthroughs by the file's text alone.
- The C module, and the counts of tests that are shown.
- That a dungeon is called impossible only if it is, and that exchanges get as close to the target as any placement with every key in reach. Both are compared with trying every placement of small dungeons. The exchanges are random, so they can miss the closest one.
- That the player takes the nearest key.
