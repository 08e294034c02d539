# Notes

## Open questions
- **Where is the course's C module?** It wasn't among the given files, so legacy/ holds a stand-in, written from the spec's description. The new search needs the tester to say which rooms it reached, as well as yes or no. Does the real one, and does it carry on past the goal? Those answers aren't checked as the program runs, and a tester that stops at the goal makes it mark keys as out of reach that aren't. The tests would show that.
- **How is backtracking measured?** The spec doesn't say. Here it's the number of steps in the walkthrough that enter a room the player has already been in. That player always heads for the nearest key or the goal, so a perfect player might backtrack less.
- **May a key that the goal doesn't need be out of reach?** Here it may, since the old module accepts that, and the result has to be as close to the target as the old placement is. The new search avoids it, and the output marks such a key.
- **Is running out of tests a good enough answer for some impossible dungeons?** To call a dungeon impossible, the search may have to try every set of its side rooms. A hall with one chest, two locks in a row to the goal, and 14 locked side rooms with a chest each gets exit 3 and not 1, and each further room doubles the tests that it needs. A cleverer search could refuse that one quickly, but none is quick on every dungeon.
- **Should `#` inside a word begin a comment?** Here it does, so `door hall cell#1 red` is silently an unlocked door to `cell`. It could be part of the name, or a mistake.

## Rules that must always hold
1. My walkthrough goes from the start to the goal through doors that I drew, and opens each door only after collecting its key.
2. Each key appears exactly once, and no two keys share a chest.
3. A key that I pinned never moves.
4. The result is never further from my target than a successful old placement.
5. The backtracking and the tests that I'm shown are the true counts.
6. I'm told that my dungeon can't be finished only if no placement finishes it.

## Other rules
- If two rooms are equally near, the player takes the way whose door comes first in the file.
- No exchange puts more keys out of reach, even if that would come closer to the target.
- The walkthrough ends on entering the goal, but a key in or beyond the goal's room still counts as in reach.
- Exchanging stops when the target is met with every key in reach, when the tests run out, or after a long run with no gain. It isn't tried if the chests are all in one room. A missed target isn't an error.
- If the old placement is closer than the new search got, the search carries on from it with any tests that are left, and the output says so. The old method's tests aren't added to the new one's.
- If only the old method runs out of tests, the output says so, and the new result is printed.
- The same file, options and seed always give the same output.
- Names are case-sensitive, and can't hold control characters. A door can't join a room to itself.
- Any kind of space separates words. Names are the same if they differ only in how an accent was typed, or in invisible marks, and are shown as the first door to name them has them.
