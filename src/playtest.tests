// Follows printed results as a student would, with only the dungeon's text to go by.

// The rest of each line that begins with this word.
fn statements(drawing: Str, keyword: Str) -> List<List<Str>> {
  var found = List<List<Str>>()
  for line in drawing.lines() {
    words = line.words().list()
    if words.first() == keyword { found.push(copy words[1..]) }
  }

  found
}

// The lines below a heading, up to the next blank one.
fn lines_under(section: Str, heading: Str) -> List<Text> {
  below = section.cut_text("{heading}:\n").1 else panic("a heading is missing")
  below.cut_text("\n\n").0.trim().lines().map(line => Text(line.trim()))
}

// Checks the list of keys, and returns each one's room.
fn check_keys(drawing: Str, section: Str) -> Map<Text, Text> {
  var rooms = Map<Text, Text>()
  for line in lines_under(section, "Keys") {
    [key, "in", room, ..] = line.words().list() else continue
    expect not rooms.has(key)
    rooms[key] = room
  }

  locks = statements(drawing, "door").filter_map(door => door.get(2).map(key => Text(key)))
  expect Set.of(rooms.keys()) == Set.of(locks)

  pins = statements(drawing, "pin")
  for pin in pins { expect rooms.get(pin[0]) == pin[1] }

  chests = statements(drawing, "chest")
  goal = statements(drawing, "goal")[0][0]
  for _, room in rooms {
    free = if chests.is_empty() {
      Int(room != goal)
    } else {
      chests.count(chest => chest[0] == room)
    }

    expect rooms.values().count(other => other == room) <= free + pins.count(pin => pin[1] == room)
  }

  rooms
}

// Checks one method's keys and walkthrough, and returns its backtracking.
pub fn check_section(drawing: Str, section: Str) -> Int {
  key_rooms = check_keys(drawing, section)
  doors = Set.of(statements(drawing, "door").map(door => door.join(" ")))
  var here = Text(statements(drawing, "start")[0][0]), held = Set<Text>()
  var visited = Set.of([here]), steps = 0, backtracking = 0
  for line in lines_under(section, "Walkthrough") {
    for action in (line.cut('.').1 else line).split(',') {
      match action.words().list() {
        ["start", "in", room] => expect steps == 0 and room == here
        ["unlock", "the", key, "door"] => expect held.has(key)
        ["take", "the", key, "key"] => expect key_rooms.get(key) == here and held.add(key)
        [verb, "to", room] => {
          expect ["{here} {room}", "{room} {here}"].any(
            door => doors.has(door) or held.any(key => doors.has("{door} {key}"))
          )
          is_new = visited.add(room)
          expect verb == if is_new { "go" } else { "back" }
          backtracking += Int(not is_new)
          steps += 1
          here = room
        }
        else => panic("a walkthrough has an unknown action")
      }
    }
  }

  expect here == statements(drawing, "goal")[0][0]
  expect section.contains("Backtracking: {backtracking} of {steps} step")
  backtracking
}
