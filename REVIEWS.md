# Reviews

## 2027-01-09, at 5a8b74d
I found one small bug, and four gaps for the owner to decide. Both of the ticket's "must hold" rules held, unless giving up counts as refusing (gap 1).

### What I tried
- 20,000 dungeons of up to 9 rooms, against a brute force of my own, with loops, pins, shared keys, `visit`, `--visit-all`, `--empty-start` and low limits. No refusal, placement, step, mark or count of backtracking was wrong.
- 8,000 dungeons of 12 to 45 rooms, with each printed result followed step by step. Also 36,000 that were built around a solution with no spare chest, of which none was refused or given up on.
- Odd spaces, marks, line endings and encodings, keywords as names, repeated doors, a start that's the goal, and extreme options.
- A file given twice, cut short, replaced during a run or reached through a link, the output piped back in, and a full disk.
- Large dungeons. A grid of 1,024 rooms took up to 7 s, a corridor of 9,997 locks 4 s, and a hall with 999 locked doors 38 s.

### Bug: two names that look different become one key
Few students will meet this. The keys here are the emoji flags of England and Scotland.

    python3 -c "
    flag = lambda code: '\U0001f3f4' + ''.join(chr(0xe0000 + ord(c)) for c in code) + '\U000e007f'
    print('start a\ngoal c\ndoor a b', flag('gbeng'), '\ndoor b c', flag('gbsct'))" > d.txt
    tmp/main d.txt --target 0

**Right answer:** two keys, or a message. The doors show different flags, and each key has to appear exactly once. NOTES.md joins names that differ only in invisible marks, but this difference can be seen.

**What it did:** it exited with 0 and no warning. It listed only England's key, and used it on both doors.

### For the owner to decide
**1. With `--empty-start`, it can give up on a 37-room dungeon that can be finished with an empty start.** README.md allows that placing uses every test. But this one has no loops or required rooms, and just one pin.

    { printf '%s\n' 'start gate' 'goal throne' 'door gate hall' 'door hall stair red' \
        'door stair w1 blue' 'chest gate' 'chest hall' 'chest hall' 'chest w1' 'chest throne'
      for i in $(seq 9); do echo "door w$i w$((i+1)) g$i"; echo "chest w$i"; done
      echo 'door w10 throne'
      for i in $(seq 20); do echo "door hall cell$i c$i"; echo "chest cell$i"; done
      printf '%s\n' 'door hall guardroom oak' 'door hall chapel ash' \
        'door chapel vault jade' 'pin jade guardroom' 'chest vault'
    } > d.txt
    tmp/main d.txt --target 10 --empty-start

That exits with 3 and says that the dungeon may be impossible, even with `--max-tests 1000000`. Placing needs 4,194,340 tests, or 28 s. Yet red and blue in the hall, and each g key just before its door, finish it. Without the option, placing takes 36 tests. With the option and the last five lines moved to the top of the file, it takes 40. I didn't count exit 3 as "refusing", since one of the ticket's own cases gives it for a dungeon that can be finished. Is that what you meant?

**2. A key that no player can ever collect may have no mark.** NOTES.md counts a key beyond the goal as in reach, though the walk ends at the goal. Run these lines with `--target 0 --empty-start`.

    start hall
    goal out
    door hall out
    door out garden
    door hall vault red

The result is `red  in garden`, on target, with no "(out of reach)". A student who trusts the marks won't see that the vault can't be opened before the game ends. Should such a key be marked?

**3. A result can both miss the target and strand a key, in five rooms.** Run these lines with `--target 0 --empty-start`.

    start gate
    goal out
    door gate hall
    door hall out gold
    door gate crypt red
    door crypt tomb blue

The result is the old placement, 3 over the target, with blue out of reach in the tomb. Seed 2 meets the target, with two keys out of reach. No seed from 1 to 6 gives the placement with every key in reach, which is 4 over. That follows NOTES.md: an exchange may not strand a key to come closer, but the old shuffle may, and the result has to match it. So luck decides whether a wing is sealed off. The keys are marked. Which matters more, the target or the wing?

**4. A comment runs on past a Unicode line separator.** Some editors show U+2028 as a new line. Outside a comment it's refused, but at the end of one it hides the next line with no warning. So do U+2029, U+0085 and a vertical tab.

    printf 'start hall\ngoal out\ndoor hall cell\ndoor hall out red\n# the jailer\342\200\250pin red cell\n' > d.txt
    tmp/main d.txt --target 0

The pin is lost, and the result is `red  in hall`. Should these end the comment, or be refused there too?
