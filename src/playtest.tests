// Follows printed results as a student would, with only the dungeon's text to go by.

// The old method's part of the output, and the new method's.
pub fn sections(output: Str) -> (Text, Text) {
  (old_text, some(new_text)) = output.cut_text("== New") else panic("a section is missing")
  (old_text, new_text)
}

// The rest of each line that begins with this word.
fn statements(drawing: Str, keyword: Str) -> List<List<Str>> {
  var found = List<List<Str>>()
  for line in drawing.lines() {
    words = line.words().list()
    if words.first() == keyword { found.push(copy words[1..]) }
  }

  found
}

// The lines below a heading, up to the next blank one.
fn lines_under(section: Str, heading: Str) -> List<Text> {
  below = section.cut_text("{heading}:\n").1 else panic("a heading is missing")
  below.cut_text("\n\n").0.trim().lines().map(line => Text(line.trim()))
}

// Checks the list of keys with its marks, and returns each one's room.
pub fn check_keys(drawing: Str, section: Str) -> Map<Text, Text> {
  var rooms = Map<Text, Text>()
  for line in lines_under(section, "Keys") {
    [key, "in", room, ..] = line.words().list() else continue
    expect not rooms.has(key)
    rooms[key] = room
  }

  locks = statements(drawing, "door").filter_map(door => door.get(2).map(key => Text(key)))
  expect Set.of(rooms.keys()) == Set.of(locks)

  pins = statements(drawing, "pin")
  for pin in pins { expect rooms.get(pin[0]) == pin[1] }

  chests = statements(drawing, "chest")
  goal = statements(drawing, "goal")[0][0]
  for _, room in rooms {
    free = if chests.is_empty() {
      Int(room != goal)
    } else {
      chests.count(chest => chest[0] == room)
    }

    expect rooms.values().count(other => other == room) <= free + pins.count(pin => pin[1] == room)
  }

  check_marks(drawing, section, rooms)
  rooms
}

// The place among the doors of the first that joins two rooms, and that these keys can open.
fn open_door(doors: [List<Str>], from: Str, to: Str, held: Set<Text>) -> Int? {
  doors.find_where(door => {
    ((door[0] == from and door[1] == to) or (door[0] == to and door[1] == from))
      and (door.size == 2 or held.has(door[2]))
  })
}

// The keys that a player could get by the time the game ends. They see all that they can first, and
// take what's in the goal's room last.
fn keys_in_reach(drawing: Str, key_rooms: Map<Text, Text>) -> Set<Text> {
  (start, goal) = (statements(drawing, "start")[0][0], statements(drawing, "goal")[0][0])
  doors = statements(drawing, "door").filter(door => start != goal and not door[..2].has(goal))
  var reached = Set.of([Text(start)]), held = Set<Text>()
  loop {
    held.extend(key_rooms.filter_map((key, room) => if reached.has(room) { key } else { none }))
    door = doors.first_where(door => {
      reached.has(door[0]) != reached.has(door[1]) and (door.size == 2 or held.has(door[2]))
    }) else break

    reached.extend([Text(door[0]), Text(door[1])])
  }

  held.extend(key_rooms.filter_map((key, room) => if room == goal { key } else { none }))
  held
}

fn check_marks(drawing: Str, section: Str, key_rooms: Map<Text, Text>) {
  in_reach = keys_in_reach(drawing, key_rooms)
  pins = statements(drawing, "pin")
  for line in lines_under(section, "Keys") {
    [key, "in", ..] = line.words().list() else continue
    expect line.contains("(pinned)") == pins.any(pin => pin[0] == key)
    expect line.contains("(out of reach)") == not in_reach.has(key)
  }
}

// What a student reads in one method's section. `entered` has a room for each step.
pub data Reading { key_rooms: Map<Text, Text>, entered: List<Text>, backtracking: Int }

// Checks one method's keys and walkthrough.
pub fn check_section(drawing: Str, section: Str) -> Reading {
  key_rooms = check_keys(drawing, section)
  doors = statements(drawing, "door")
  goal = statements(drawing, "goal")[0][0]
  named = Set.of(statements(drawing, "visit").map(visit => Text(visit[0])))
  var here = Text(statements(drawing, "start")[0][0]), held = Set<Text>(), unlocked = Set<Int>()
  var visited = Set.of([here]), entered = List<Text>(), backtracking = 0
  for number, line in lines_under(section, "Walkthrough") {
    expect line.starts_with(if number == 0 { "start in " } else { "{number}." })
    var key_used: Str? = none
    actions = (line.cut('.').1 else line).replace(" (required)", "")
    for action in actions.split(',') {
      match action.words().list() {
        ["start", "in", room] => expect entered.is_empty() and room == here
        ["unlock", "the", key, "door"] => {
          expect held.has(key) and key_used is none
          key_used = key
        }
        ["take", "the", key, "key"] => expect key_rooms.get(key) == here and held.add(key)
        [verb, "to", room] => {
          expect here != goal
          door = open_door(doors, here, room, held) else panic("no open door leads there")

          // Each locked door is unlocked as it's first passed, and never again.
          expect key_used.take() == if unlocked.add(door) { doors[door].get(2) } else { none }
          is_new = visited.add(room)
          expect verb == if is_new { "go" } else { "back" }
          backtracking += Int(not is_new)
          entered.push(room)
          here = room
        }
        else => panic("a walkthrough has an unknown action")
      }
    }

    is_marked = named.has(here) and not line.contains("back to ")
    expect line.count("(required)") == Int(is_marked)
    expect line.contains(" {here} (required)") == is_marked
    expect entered.size == number and key_used is none
    expect key_rooms.all((key, room) => held.has(key) == visited.has(room))
  }

  expect here == goal and visited.has_all(named)
  expect section.contains("Backtracking: {backtracking} of {entered.size} step")
  Reading { key_rooms, entered, backtracking }
}
