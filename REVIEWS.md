# Reviews

## 2027-01-09, at 5a8b74d
I found one small bug, and four gaps for the owner to decide. Both of the ticket's "must hold" rules held, unless giving up counts as refusing (gap 1).

### What I tried
- 20,000 dungeons of up to 9 rooms, against a brute force of my own, with loops, pins, shared keys, `visit`, `--visit-all`, `--empty-start` and low limits. No refusal, placement, step, mark or count of backtracking was wrong.
- 8,000 dungeons of 12 to 45 rooms, with each printed result followed step by step. Also 36,000 that were built around a solution with no spare chest, of which none was refused or given up on.
- Odd spaces, marks, line endings and encodings, keywords as names, repeated doors, a start that's the goal, and extreme options.
- A file given twice, cut short, replaced during a run or reached through a link, the output piped back in, and a full disk.
- Large dungeons. A grid of 1,024 rooms took up to 7 s, a corridor of 9,997 locks 4 s, and a hall with 999 locked doors 38 s.

### Bug: two names that look different become one key
Few students will meet this. The keys here are the emoji flags of England and Scotland.

    python3 -c "
    flag = lambda code: '\U0001f3f4' + ''.join(chr(0xe0000 + ord(c)) for c in code) + '\U000e007f'
    print('start a\ngoal c\ndoor a b', flag('gbeng'), '\ndoor b c', flag('gbsct'))" > d.txt
    tmp/main d.txt --target 0

**Right answer:** two keys, or a message. The doors show different flags, and each key has to appear exactly once. NOTES.md joins names that differ only in invisible marks, but this difference can be seen.

**What it did:** it exited with 0 and no warning. It listed only England's key, and used it on both doors.

### For the owner to decide
**1. With `--empty-start`, it can give up on a 37-room dungeon that can be finished with an empty start.** README.md allows that placing uses every test. But this one has no loops or required rooms, and just one pin.

    { printf '%s\n' 'start gate' 'goal throne' 'door gate hall' 'door hall stair red' \
        'door stair w1 blue' 'chest gate' 'chest hall' 'chest hall' 'chest w1' 'chest throne'
      for i in $(seq 9); do echo "door w$i w$((i+1)) g$i"; echo "chest w$i"; done
      echo 'door w10 throne'
      for i in $(seq 20); do echo "door hall cell$i c$i"; echo "chest cell$i"; done
      printf '%s\n' 'door hall guardroom oak' 'door hall chapel ash' \
        'door chapel vault jade' 'pin jade guardroom' 'chest vault'
    } > d.txt
    tmp/main d.txt --target 10 --empty-start

That exits with 3 and says that the dungeon may be impossible, even with `--max-tests 1000000`. Placing needs 4,194,340 tests, or 28 s. Yet red and blue in the hall, and each g key just before its door, finish it. Without the option, placing takes 36 tests. With the option and the last five lines moved to the top of the file, it takes 40. I didn't count exit 3 as "refusing", since one of the ticket's own cases gives it for a dungeon that can be finished. Is that what you meant?

**2. A key that no player can ever collect may have no mark.** NOTES.md counts a key beyond the goal as in reach, though the walk ends at the goal. Run these lines with `--target 0 --empty-start`.

    start hall
    goal out
    door hall out
    door out garden
    door hall vault red

The result is `red  in garden`, on target, with no "(out of reach)". A student who trusts the marks won't see that the vault can't be opened before the game ends. Should such a key be marked?

**3. A result can both miss the target and strand a key, in five rooms.** Run these lines with `--target 0 --empty-start`.

    start gate
    goal out
    door gate hall
    door hall out gold
    door gate crypt red
    door crypt tomb blue

The result is the old placement, 3 over the target, with blue out of reach in the tomb. Seed 2 meets the target, with two keys out of reach. No seed from 1 to 6 gives the placement with every key in reach, which is 4 over. That follows NOTES.md: an exchange may not strand a key to come closer, but the old shuffle may, and the result has to match it. So luck decides whether a wing is sealed off. The keys are marked. Which matters more, the target or the wing?

**4. A comment runs on past a Unicode line separator.** Some editors show U+2028 as a new line. Outside a comment it's refused, but at the end of one it hides the next line with no warning. So do U+2029, U+0085 and a vertical tab.

    printf 'start hall\ngoal out\ndoor hall cell\ndoor hall out red\n# the jailer\342\200\250pin red cell\n' > d.txt
    tmp/main d.txt --target 0

The pin is lost, and the result is `red  in hall`. Should these end the comment, or be refused there too?

## 2027-01-09, second review, at fb41a0c
I found one bug, which is slowness on very large dungeons, and four more gaps for the owner. Gap 5 is the one that students are likeliest to meet. I saw no wrong walkthrough, count or mark.

### What I tried
- Targets that are known to be possible with every key in reach. Of 24,846 random dungeons of 5 to 60 rooms, 74 missed the target, and 4 more met it only by stranding keys. A player of my own agreed with each new result's backtracking. I then tried many seeds on the worst, and on corridors with closets.
- README.md's bound on the tests for placing, in 45,000 dungeons with default chests, a chest in every room or scarce chests, with and without `--empty-start`. None broke it.
- Time on mazes and corridors of up to 100,000 rooms, with and without `--visit-all`.
- Very high limits. Ten million tests on an impossible 33-room dungeon took 49 s and 1.3 GB, so following the advice at exit 3 costs about 130 MB for each million.
- Stopping, pausing and killing the program during the C shuffle. No process was left behind. Also 40 runs at once, a link to the program, a missing main.foreign, an empty environment, closed streams and odd file names.
- Slips that a student might type: quotes, two-word names, other comment marks, swapped arguments and two doors between the same rooms.

### Bug: `--visit-all` takes minutes on a very large dungeon
Only a student who generates a dungeon will meet this. It's the size of the corridor in test/run.sh.

    { printf '%s\n' 'start r0' 'goal out' 'door r10000 out gold'
      for i in $(seq 10000); do echo "door r$((i-1)) r$i"; done
    } > d.txt
    tmp/main d.txt --target 10 --visit-all

**Right answer:** the results in a few seconds. The player enters every room anyway, and without `--visit-all` the same output, byte for byte, takes under 2 s.

**What it did:** it printed nothing for over two minutes, and then the right results. It took 2 s for 1,000 rooms, 10 s for 2,500 and 36 s for 5,000. With `--target 0 --visit-all` and three locks, a 70 by 70 maze took 65 s, and a 100 by 100 one nearly four minutes.

### For the owner to decide
These are numbered on from the first review's.

**5. A plain corridor with closets misses an easy target, with every seed that I tried and however high the limit.** This has 21 rooms and 10 locks, with the default chests.

    { printf '%s\n' 'start r0' 'goal r10'
      for i in $(seq 0 9); do echo "door r$i closet$i"; echo "door r$i r$((i+1)) k$i"; done
    } > d.txt
    tmp/main d.txt --target 0

Leaving each key just before its door meets the target, as adding `pin k0 r0` and so on shows. But every seed from 1 to 100 ends 1 or 2 over, even with `--max-tests 10000000`, where exchanging stops with tests to spare.

| Locks | Rooms | Seeds of 100 that meet the target | Over the target, at the default limit |
|-|-|-|-|
| 6 | 13 | 64, but not the default seed | 0 or 1 |
| 8 | 17 | 8 | 0 to 2 |
| 10 | 21 | 0 | 1 or 2 |
| 20 | 41 | 0 | 3 to 5 |

The miss is printed, and README.md allows it, so I didn't count it as a bug. But its advice is to try another seed, and a student who does will conclude that their dungeon forces backtracking. Is that close enough?

**6. The result can strand most of the keys only because the tests ran out.** Unlike in gap 3, a placement exists that's on target with every key in reach.

    { printf '%s\n' 'start r0' 'goal r15'
      printf 'door %s\n' 'r0 r2 k7' 'r3 r4 k10' 'r10 r11 k11' 'r0 r1 k5' 'r14 r15 k0' \
        'r11 r14 k2' 'r5 r7 k12' 'r11 r13 k15' 'r7 r9 k6' 'r2 r3 k13' 'r3 r6' \
        'r10 r12 k1' 'r14 r0 k4' 'r6 r8' 'r8 r5'
      printf 'chest r%s\n' 0 0 15 15 1 5 10 5 4 4 7 8 3 3
    } > d.txt
    tmp/main d.txt --target 0

The result is the old placement, with 8 of its 12 keys out of reach. With `--max-tests 13000`, it's on target with every key in reach. With default chests, I saw 17 of 18 keys stranded in 41 rooms. The keys are marked, but nothing suggests a higher limit. Should the output say when the limit cut exchanging short?

**7. A room's name in quotes becomes a room and a key.** README.md says that a name is one word, but this isn't refused.

    start hall
    goal out
    door hall out
    door hall "wine cellar"

With `--target 0`, it exits with 0, and the walkthrough begins `start in hall, take the cellar" key`. In the same way, `door hall cell //damp` and a comment that begins with the full-width `＃` each add a lock. The odd key is listed, so a careful student will see it. Should these be refused, as `cell#1` is?

**8. A blank that isn't a space can silently lose a lock.** Few students will meet this. Many fonts show the Hangul filler, U+3164, as a gap, but the program takes it for an invisible mark.

    printf 'start hall\ngoal out\ndoor hall cell\ndoor hall out\343\205\244red\ndoor cell out blue\n' > d.txt
    tmp/main d.txt --target 0

The fourth line looks like `door hall out red`, but it's read as an unlocked door to a new room. It exits with 0, and there's no red key. The blank Braille pattern, U+2800, loses a lock too. Should these separate words, or be refused?
