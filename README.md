# Keys Before Their Doors

Places the keys in a dungeon so that the player backtracks about as much as you ask. It runs two methods, and prints each one's placement, its walkthrough and the tests that it needed.

- **The old method,** in C, reshuffles the keys until its tester says that the dungeon can be finished.
- **The new method** uses the same tester to place the keys backward from the goal, and then exchanges them to approach your target. While it's over the target, some of its exchanges move a key from a side room onto the way to its door.

The C module in legacy/ is a stand-in for the course's own, written from the spec's description. Its tester also lists the rooms that it reached, and carries on past the goal. Any replacement has to do the same, and to pass the tests, by `stet test --thorough --scripts`.

To build and run it, you need Stet and a C compiler. Keep the folder main.foreign beside the program.

    stet build
    tmp/main examples/castle.txt --target 8

That prints the following, shortened here.

    == Old method: shuffle until solvable ==
    Tests: 2
    Backtracking: 4 of 12 steps, 4 under the target of 8
    ...
    == New method: place backward, then exchange ==
    Tests: 11 (7 to place, 4 to exchange)
    Backtracking: 8 of 18 steps, on target

    Keys:
      gold    in vestry
      brass   in kitchen
      bone    in cellar
      iron    in jail     (pinned)
      silver  in tower

    Walkthrough:
           start in gate
       1.  go to yard
       2.  go to hall
       3.  go to kitchen, take the brass key
       4.  unlock the brass door, go to cellar, take the bone key
       5.  go to jail, take the iron key
       6.  back to cellar
    ...

**Backtracking** is the number of steps into a room that the player has already been in, which are the "back to" lines. The player always heads for the nearest key that they lack, or for the goal if that's nearer. A **test** is one run of the C tester.

A key is marked **(out of reach)** if no player can enter its room without passing through the goal's room or using a key from it. A key in the goal's room itself is taken as the game ends, so it has no mark, but it opens nothing. Exchanging tries to bring keys into reach, and never puts more of them out of it, even to meet the target.

`--seed N` gives other placements. `--max-tests N` limits each method's tests, to 10,000 by default.

It exits with 1 if it finds that no placement can finish the dungeon, and with 2 for a mistake in the options or the file, or output that can't be written. It exits with 3 if the new method ran out of tests, and neither found a placement that finishes. That dungeon may be impossible too, so look for too few chests before its locked doors, and try a higher `--max-tests`.

These kinds of dungeon can still use up the default limit. In each, chests are scarce before the locked doors.
- An impossible one with about 14 or more locked side rooms. It's refused only once every set of them that the player could open has been tried.
- One where loops give several locked ways to the same chests, most often if many rooms are required.
- One where pinned keys, or keys for several doors, make a wing look cheaper to open than it is, and there are many such wings, or many others that take two or more keys to reach a chest.

In a dungeon that can be finished and has no loops, a side room with its own key and chest only adds a few tests for each wrong guess, wherever its lines are.

## The dungeon file
Lines may come in any order, and a name is one word. See examples/castle.txt.

| Line | Meaning |
|-|-|
| `door ROOM ROOM` | Joins two rooms, both ways. Every room has to be joined to the start. |
| `door ROOM ROOM KEY` | The same, but locked. A key opens every door that names it, and isn't used up. |
| `start ROOM`, `goal ROOM` | Where the player begins and ends. |
| `chest ROOM` | A place for one key. Repeat it for more. With no such line, every room but the goal has one. |
| `pin KEY ROOM` | Fixes a key in a room. It doesn't use up a chest. |
| `visit ROOM` | Makes a room required. Repeat it for more. It can't name the goal. |

A `#` begins a comment only at the start of a line or after any kind of space, and invisible marks count for nothing. The rest of that line is ignored, with any further `#`, so `door hall cell #red` is an unlocked door. A name can't hold `#`. One inside a word or at its end, as in `cell#1` or `gold#`, is a mistake, and the message gives the line's number and the word.

Invisible marks don't tell two names apart, with one exception. An unbroken run of tag characters (U+E0020 to U+E007F) straight after the black flag (U+1F3F4) is part of a name, so the flags of England and Scotland are two names. A tag anywhere else counts for nothing, and so does every other invisible mark, even one that changes how an emoji is drawn.

## Rooms that the player must visit
A low target is met by skipping most of a dungeon. To make the player fight the boss in the castle's crypt, add this line to the file.

    visit crypt

With `--target 0 --seed 2`, that prints the following, shortened here.

    == Old method: shuffle until solvable ==
    Tests: 1
    Its placement cuts off required rooms: crypt
    ...
    == New method: place backward, then exchange ==
    Tests: 2705 (7 to place, 2698 to exchange)
    Backtracking: 4 of 12 steps, 4 over the target of 0
    ...
       5.  go to jail, take the bone key, take the iron key
       6.  unlock the bone door, go to crypt (required)
       7.  back to jail
    ...

Until the player has entered every required room, the goal's room is shut, so they can't pass through it or take a key there. They head for the nearest key that they lack or required room that they haven't entered, and after that they play as usual. The start counts as visited at once, and backtracking is counted over the whole walk.

`--visit-all` also requires every room but the goal and those beyond it. A room is **beyond the goal** if every route to it from the start passes through the goal's room, even with all doors unlocked. If the start is the goal, all the others are beyond it. Only the rooms that `visit` lines name are marked "(required)".

    tmp/main examples/castle.txt --target 0 --visit-all

A placement **finishes** the dungeon only if the player can enter every required room and then the goal. The new method keeps to that, even if it misses the target. If a required room is beyond the goal, or pinned keys cut it off, the program names it and exits with 1.

The old method knows nothing of required rooms, so it deals the keys as it would without them. If that cuts some off, as it does above, they're listed, and the placement doesn't count as a successful one.

## Starting with empty hands
A low target is often met by leaving a key at the player's feet. With `--target 0 --seed 2`, the castle's new walkthrough begins `start in gate, take the brass key`. `--empty-start` keeps every key out of the start room, even if that misses the target.

    tmp/main examples/castle.txt --target 0 --seed 2 --empty-start

That prints the following, shortened here.

    == New method: place backward, then exchange ==
    Tests: 18 (7 to place, 11 to exchange)
    Backtracking: 0 of 4 steps, on target
    ...
          start in gate
      1.  go to yard, take the brass key
    ...

Both methods work as though the start had no chest, so the old placement may change too. That goes for the start's default chest, and for any that `chest` lines give it, though those lines aren't a mistake. No other room gains one, so if your only `chest` line names the start, there's nowhere to put a key. It works together with `visit` and `--visit-all`.

If no placement with an empty start finishes the dungeon, the program exits with 1, or with 3 if the tests run out first, and the message mentions `--empty-start`. A pinned key never moves, so one that's pinned in the start gives exit 1 too, and the message names it.

## What's proved, checked and tested
The proofs are about the dungeon and options that the two methods are given, and the results that are handed over to be printed. They don't look inside the C code, or show that a run ends and never panics. Nor do they promise a result: a dungeon that can be finished may still use up the tests, and get exit 3.

These are **proved,** whatever the C module answers:
- Each walkthrough goes from the start through the dungeon's doors, passes a locked door only after visiting its key's room, enters every required room before the goal, and ends on first entering the goal. Its backtracking is counted exactly.
- The player always takes a shortest open route to whichever is nearest: a key that they lack, a required room that they haven't entered or the goal. They get stuck only if the placement can't be finished at all.
- Placing keys backward and exchanging them leave each one in exactly one chest of its own, and never move a pinned key.
- The new result is never further from the target than a successful old placement. That placement is the C shuffle's own, for your seed and limit. It's set aside only if it doesn't finish the dungeon, and then the rooms listed are exactly the required ones that no player could enter before the goal.
- With `--empty-start`, the new result has no key in the start room. Taking away the start's chests leaves the other chests, the doors and the pins as they were, and the other proofs are then about the dungeon that's left.
- The program says that it ran out of tests only if the new method used them all, and neither method found a placement that finishes.
- The new method's counts add up to its calls of the C tester, are split where placing ended, and keep to the limit. Each try at exchanging uses a test. The old method's count is the one that the C shuffle gave.
- Each method lists a key as out of reach exactly if no player can enter its room without leaving the goal's room or using a key from it. Exchanging never ends with more of those keys than it began with. Printing the list is only tested.

These are **proved if the C tester answers truly,** about the goal and about which rooms a player can reach. They also assume that src/goal_lock.stet is right. It tells the tester about required rooms, by adding a lock to the goal that they open.
- The backward search gives a placement that finishes, unless it runs out of tests or calls the dungeon impossible.
- A dungeon is called impossible (exit 1) only if no placement finishes it, however many keys it has.
- The program never refuses a dungeon, or gives up on it, if the old shuffle would find a placement that finishes with your seed and limit.
- With `--empty-start`, a dungeon is called impossible only if no placement with an empty start finishes it as you drew it.

These are **checked on every run,** and the program stops if one fails:
- The C shuffle's placement has each key exactly once, with the pinned keys in place.
- A placement that the C tester passed can really be walked, unless it's an old one that cuts off required rooms.
- The tester passes the backward search's placement.

Nothing checks the tester's other answers as it runs, so a faulty one could still cause a wrong refusal.

These are **only tested:**
- The C module and the code that passes it the dungeon, the lock on the goal and the keys' rooms. The tester is compared with a model, with and without required rooms, and the shuffle's count with the lowest limit that it succeeds with.
- Reading the file, passing your dungeon and options on to the two methods, which rooms `--visit-all` adds, the exit codes, which reason, room or key a refusal gives, and the mention of `--empty-start`. A test puts a `#` at every position of random files, and checks that it begins a comment or is refused, as the rule above says.
- Wording the results. A test follows what's printed for hundreds of dungeons by the file's text alone, and checks each step, "unlock", "take" and mark. Others check the printed counts of tests, and the order of the rooms that are cut off.
- Which of two equally short routes the player takes. A model has to take the same doors.
- That placing needs few tests. A dungeon that can be finished takes at most one for each key and three more, if it has a chest in every room, or if it has no loops, pins, keys for several doors or required rooms. Required rooms alone cost no more in hundreds of tries. Side rooms with a key and a chest each are tried around a wrong guess in hundreds of dungeons. Other dungeons rarely take many more tests, but the kinds that are listed above can use them all. The result is then the old placement, or exit 3 if that doesn't finish.
- That exchanges get as close to the target as any placement with every key in reach, by trying every placement of small dungeons. Corridors of up to 20 locks with closets meet targets 0, 1 and 2, with a hundred seeds. The exchanges are random, so elsewhere they can miss the closest one, and another `--seed` may do better.
- That a walk through 300,000 rooms takes a few seconds, with a stop in each. One through a hall with thousands of doors is slower, since the player looks through them all at each return.

The claims stand at the top of the functions that they're about, and `stet prove --list-claims` lists them. src/access.stet defines "can be finished", src/reach.stet "out of reach", `has_been_right` in src/tester.stet is what's assumed of the tester, and the longer arguments are in src/proofs/.
