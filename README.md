# Keys Before Their Doors

Places the keys in a dungeon so that the player backtracks about as much as you ask.

## The dungeon file
Lines may come in any order, a name is one word, and `#` begins a comment. See examples/castle.txt.

| Line | Meaning |
|-|-|
| `door ROOM ROOM` | Joins two rooms, both ways. Every room has to be joined to the start. |
| `door ROOM ROOM KEY` | The same, but locked. A key opens every door that names it, and isn't used up. |
| `start ROOM`, `goal ROOM` | Where the player begins and ends. |
| `chest ROOM` | A place for one key. Repeat it for more. With no such line, every room but the goal has one. |
| `pin KEY ROOM` | Fixes a key in a room. It doesn't use up a chest. |
