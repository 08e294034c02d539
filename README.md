# Keys Before Their Doors

This command is for game design students. You draw a dungeon of rooms and locked doors, and it places the keys so that the player backtracks about as much as you ask.

It prints the results of two methods. The old method, in C, reshuffles the keys until its tester says that the dungeon can be finished. The new method uses the same tester to place the keys backward from the goal, and then exchanges them to approach your target.

## An example
The file examples/tower.txt describes four rooms and two locked doors.

    start hall
    goal roof
    door hall cellar
    door hall tower red
    door tower roof gold

With Stet and a C compiler, build the program and ask for no backtracking. If you move the program, keep the folder main.foreign beside it.

    stet build
    tmp/main examples/tower.txt --target 0

The second command prints this.

    == Old method: shuffle until solvable ==
    Tests: 1
    Backtracking: 1 of 4 steps, 1 over the target of 0

    Keys:
      red   in cellar
      gold  in tower

    Walkthrough:
          start in hall
      1.  go to cellar, take the red key
      2.  back to hall
      3.  unlock the red door, go to tower, take the gold key
      4.  unlock the gold door, go to roof

    == New method: place backward, then exchange ==
    Tests: 7 (5 to place, 2 to exchange)
    Backtracking: 0 of 2 steps, on target

    Keys:
      red   in hall
      gold  in tower

    Walkthrough:
          start in hall, take the red key
      1.  unlock the red door, go to tower, take the gold key
      2.  unlock the gold door, go to roof

**Backtracking** is the number of steps into a room that the player has already been in. The player always heads for the nearest key that they lack, or for the goal if that's nearer. A **test** is one run of the C tester. A key that no player can collect before the game ends is marked **(out of reach)**, unless it's in the goal's room.

## Drawing your own dungeon
Lines may come in any order, a name is one word, and a `#` before a word begins a comment. There's a larger dungeon in examples/castle.txt.

| Line | What it does |
|-|-|
| `door ROOM ROOM` | It joins two rooms, both ways. Every room has to be joined to the start. |
| `door ROOM ROOM KEY` | It joins them by a locked door. A key opens every door that names it, and isn't used up. |
| `start ROOM`, `goal ROOM` | These say where the player begins and ends. |
| `chest ROOM` | It adds a place for one key. With no such line, every room but the goal has one. |
| `pin KEY ROOM` | It fixes a key in a room, without using up a chest. |
| `visit ROOM` | It makes a room other than the goal required. The goal's room is shut until the player has been in them all. |

| Option | What it does |
|-|-|
| `--target STEPS` | It says how much backtracking you want. You have to give it. |
| `--visit-all` | It requires every room but the goal and those beyond it. |
| `--empty-start` | It keeps every key out of the start room. |
| `--seed N` | It gives other placements. The default is 1. |
| `--max-tests N` | It limits each method's tests. The default is 10,000. |

The program exits with 1 if it finds that no placement can finish the dungeon, and with 2 for a mistake in the options or the file. It exits with 3 if the tests ran out before either method found a placement that finishes. Then look for too few chests before the locked doors, and try a higher `--max-tests`.

## Limits
- Exchanges are random, so the result can miss a target that another `--seed` would meet.
- The result may have keys out of reach because it carried on from the old placement, or because the tests ran out. A higher `--max-tests` may help with the second.
- If chests are scarce before the locked doors, three kinds of dungeon can use up the default limit on tests.
  - The first is impossible, and has about 14 or more locked side rooms.
  - The second has loops that give several locked ways to the same chests, and often many required rooms.
  - The third has pinned keys, or keys for several doors, that make a wing look cheaper to open than it is. It has many such wings, or many that take two or more keys to get to a chest.
- A walk through a hall with thousands of doors is slow, since the player looks through them all at each return.
- Only a line feed or a carriage return ends a comment, so U+2028 and the like hide what follows.
- Quotes don't join words, and only `#` begins a comment.
- Blanks that aren't spaces, such as U+3164 and U+2800, don't separate words.

## What's proved and what's only tested
The proofs are about the dungeon that the two methods are given, and the results that they hand over to be printed. They don't look inside the C code, or show that a run ends without a panic.

These are **proved, whatever the C module answers:**
- Each walkthrough goes from the start to the goal through the dungeon's doors, collects each key before its door, and enters every required room before the goal. The player always takes a shortest open route to the nearest key, required room or goal, and backtracking is counted exactly.
- Each key is in exactly one chest of its own, and a pinned key never moves. With `--empty-start`, the result has no key in the start room.
- The result is never further from the target than a successful old placement. An old placement is set aside only if it doesn't finish the dungeon, and the required rooms that it cuts off are listed exactly.
- The keys that are out of reach are listed exactly, and exchanging never ends with more of them than it began with.
- The new method's tests add up to its calls of the C tester, and keep to the limit. The old method's count is the one that the C code gave. The program gives up only once the new method has used every test.

**The next proofs assume that the C tester answers truly,** both about the goal and about which rooms a player can get to. They also assume that src/goal_lock.stet tells it correctly about required rooms. Both are only tested, so a faulty tester could cause a wrong refusal.
- A dungeon is called impossible only if no placement finishes it. With `--empty-start`, only placements with an empty start count.
- The backward search gives a placement that finishes, unless it runs out of tests or calls the dungeon impossible.
- There's a result whenever the old shuffle would find one with your seed and limit.

Some of the C module's answers are **checked on every run,** and the program stops if one is wrong. Its shuffle has to place each key once and keep the pins. A placement that it passes has to be playable, unless it's an old one that cuts off required rooms, and it has to pass the backward search's placement.

The rest is **only tested:**
- Tests compare the C tester with a slow model, and check the C shuffle's count.
- They cover reading the file, passing on the options, the rooms that `--visit-all` adds, the exit codes and the reason for a refusal.
- They follow the printed text of hundreds of results step by step, and check which of two equally short routes is taken.
- They check that placing usually needs few tests, that exchanging comes close to the target, and that a walk through 300,000 rooms takes seconds.

## Changing the program
NOTES.md has the finer rules. After a change, run `stet prove --thorough` and `stet test --thorough --scripts`. `stet prove --list-claims` lists what's proved, and `has_been_right` in src/tester.stet is the assumption about the tester.

The C module in legacy/ is a stand-in for the course's own. Its tester also lists the rooms that it got to, and carries on past the goal. Any replacement has to do the same, and to pass the tests.
