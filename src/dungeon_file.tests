import random
import ./samples { chest_rooms }

const small = "start a\ngoal c\ndoor a b\ndoor b c red\n"

fn mistake_in(text: Str) -> Text {
  _ = parse(text) catch mistake { return "{mistake}" }
  "no mistake"
}

// The dungeon in a text, or else its mistake.
fn reading(text: Str) -> (Dungeon?, Text) {
  (some(parse(text)) catch _ { none }, mistake_in(text))
}

test "the doors name the rooms and the keys" {
  dungeon = parse("{small}door a c red")
  expect dungeon.rooms == ["a", "b", "c"] and dungeon.keys == [DoorKey { name: "red" }]
  expect dungeon.start == RoomId(0) and dungeon.goal == RoomId(2)
  expect dungeon.doors.out_of(RoomId(1)) == [
    Door { from: RoomId(1), to: RoomId(0), key: none },
    Door { from: RoomId(1), to: RoomId(2), key: KeyId(0) },
  ]
}

test "every room but the goal has a chest, unless the chests are listed" {
  expect chest_rooms(parse(small)) == "a b"
  expect chest_rooms(parse("{small}chest b\nchest c\nchest b")) == "b c b"
}

test "a pinned key gets a chest of its own" {
  dungeon = parse("pin red b\n{small}")
  expect chest_rooms(dungeon) == "a b b" and dungeon.keys[0].pin == ChestId(2)
}

test "visit lines may come anywhere and be repeated" {
  expect parse(small).required.is_empty()
  expect parse("visit b\n{small}visit a\nvisit b\u{200b}").required == [RoomId(0), RoomId(1)]
}

test "a visit line names one room that isn't the goal" {
  expect mistake_in("{small}visit") == "line 5: expected visit ROOM"
  expect mistake_in("{small}visit a b") == "line 5: expected visit ROOM"
  expect mistake_in("{small}visit red") == "line 5: no door leads to a room named red"

  is_goal = "is the goal, so it can't be visited before the goal"
  expect mistake_in("visit c\n{small}") == "line 1: c {is_goal}"
  expect mistake_in("start a\ngoal a\ndoor a b\nvisit a") == "line 4: a {is_goal}"
}

test "comments, blank lines, tabs and a Windows editor's marks are ignored" {
  text = "\u{feff}start a # here\r\n\r\n# b\r\n goal\tc\r\ndoor a b\r\ndoor b c red #key"
  expect parse(text) == parse(small)
}

test "any line ending ends a comment, and counts as one line" {
  ending = each("\n", "\r\n", "\r")
  expect parse("{small}# a shortcut{ending}door a c") == parse("{small}door a c")
  expect mistake_in("# a castle{ending}start") == "line 2: expected start ROOM"
}

test "each mistake is explained" {
  expect mistake_in("") == "the dungeon has no start line"
  expect mistake_in("start a\ndoor a b") == "the dungeon has no goal line"
  expect mistake_in("{small}start b") == "line 5: line 1 already gives the start"
  expect mistake_in("{small}wall a")
    == "line 5: expected door, start, goal, chest, pin or visit, not wall"
  expect mistake_in("{small}door a") == "line 5: expected door ROOM ROOM [KEY]"
  expect mistake_in("{small}chest a b") == "line 5: expected chest ROOM"
  expect mistake_in("{small}door a a") == "line 5: a door joins two different rooms"
  expect mistake_in("{small}door a a\u{200b}") == "line 5: a door joins two different rooms"
  expect mistake_in("{small}chest z") == "line 5: no door leads to a room named z"
  expect mistake_in("{small}pin blue a") == "line 5: no door needs a key named blue"
  expect mistake_in("{small}pin red a\npin red b") == "line 6: the red key is already pinned"
  expect mistake_in("{small}door x y") == "line 5: no doors lead from the start to x"
  expect mistake_in("{small}door a \x1b[2J") == "line 5: it has a control character"
  expect mistake_in("{small}door a c\u{2028}goal") == "line 5: it has a control character"
  expect mistake_in("{small}door a c \u{200e}# x") == "line 5: it has a control character"
  expect mistake_in("{small}door a c a#b")
    == "line 5: a#b has a # in it, but a name can't hold #, and a comment needs a space before it"
}

test "a damaged file is read or refused, without a panic" (position: u8, new_byte: u8?) {
  var bytes = concat([small, "chest a # x\npin red b\n"])
  at = Int(position) % bytes.size
  if new_byte is some(byte) { bytes[at] = byte } else { bytes.truncate(at) }
  _ = mistake_in(bytes.utf8_lossy())
}

test "a no-break space doesn't turn a lock into part of a room's name" {
  expect parse("{small}door a c\u{a0}blue") == parse("{small}door a c blue")
}

test "a key is the same however its accent was typed, or with an invisible mark in its name" {
  expect parse("{small}door a c caf\u{e9}\ndoor a b cafe\u{301}").keys.size == 2
  expect parse("{small}door a c r\u{200b}ed").keys.size == 1
}

// The same text with other spaces between its words, and other ways to type each name.
fn retyped(text: Str, edit rng: random.Rng) -> Text {
  spaces = [" ", "\t", "\u{a0}", "\u{2003}", "\u{202f}", "\u{3000}", " \u{200b} "]
  marks = ["", "", "\u{ad}", "\u{200b}", "\u{200d}", "\u{2060}", "\u{feff}"]
  var typed = ""
  for char in text.chars {
    typed.add(marks[rng.below(marks.size)])
    match char {
      ' ' => typed.add(spaces[rng.below(spaces.size)])
      'é' if rng.chance(0.5) => typed.add("e\u{301}")
      else => typed.push_char(char)
    }
  }

  typed
}

test "files that look the same describe the same dungeon" (seed: u32) {
  text = samples.small_text(seed).replace(" r", " pré").replace(" k", " clé")
  var rng = random.stream(seed, 1)
  (plain, other) = (parse(text), parse(retyped(text, edit rng)))
  expect other.doors.drawn == plain.doors.drawn and other.chests == plain.chests
  expect (other.start, other.goal) == (plain.start, plain.goal)
  expect other.keys.map(key => key.pin) == plain.keys.map(key => key.pin)
}

test "a # anywhere in a file cuts no word short without a message" (seed: u32) {
  text = samples.small_text(seed).replace(" r", " pré")
  var rng = random.stream(seed, 1)
  for (at, _) in unicode.char_indices(text) {
    (before, after) = (text[..at], text[at..])
    typed_before = retyped(before, edit rng)
    added = retyped(["#", "##", "#1", "# a#b", "#é#"][rng.below(5)], edit rng)
    if before.is_empty() or before.ends_with(" ") or before.ends_with("\n") {
      next_lines = after.cut('\n').1 else panic("a sample's last line has no ending")
      expect reading("{typed_before}{added}{after}") == reading("{typed_before}\n{next_lines}")
    } else {
      typed = typed_before + added + retyped(after, edit rng)
      words = unicode.words(typed.trim_prefix("\u{feff}"))  // A byte order mark is in no word.
      word = words.first_where(word => word.has('#')) else panic("the # is missing")
      expect mistake_in(typed).starts_with("line {before.count("\n") + 1}: {word} has a # in it")
    }
  }
}

test "names that look different stay apart, and are shown as they were first typed" {
  names: List<Text> = [
    "Red",
    "r\u{e9}d",
    "re\u{300}d",
    "\u{1f5dd}\u{fe0f}",
    "\u{647}\u{200c}\u{627}",
  ]
  dungeon = parse(small + names.map(name => "door c {name} {name}\n").join(""))
  expect dungeon.rooms[3..] == names and dungeon.keys[1..].map(key => key.name) == names
}

const seen: List<Char> = ['a', '\u{1f3f4}', '\u{1f3f3}']  // These are the black and white flags.
const tags: List<Char> = ['\u{e0020}', '\u{e0067}', '\u{e007f}']
const other_marks: List<Char> = ['\u{200b}', '\u{fe0f}', '\u{e001f}', '\u{e0080}']

// What can be seen counts, and so does a tag with only tags between it and a black flag.
fn what_counts(name: [Char]) -> List<Char> {
  var counted = List<Char>()
  for at, char in name {
    follows_flag = name[..at].last_where(earlier => not tags.has(earlier)) == '\u{1f3f4}'
    if seen.has(char) or (tags.has(char) and follows_flag) { counted.push(char) }
  }

  counted
}

test "two names are the same exactly if what counts in them is" {
  var names = List<List<Char>>(), longest: List<List<Char>> = [[]]
  for _ in 0..4 {
    longest = longest.flat_map(name => (seen + tags + other_marks).map(char => name + [char]))
    names.extend(longest)
  }

  var text = Text(small), numbers = Map<List<Char>, Int>()
  for name in names {
    typed = name.map(char => "{char}").join("")
    text.add("door c x{typed} x{typed}\n")
    _ = numbers.get_or_insert(what_counts(name), numbers.size)
  }

  // Rooms and keys are numbered as they're first named, after the three and the one in `small`.
  for at, door in parse(text).doors.drawn[2..] {
    number = numbers[what_counts(names[at])]
    expect door.to == RoomId(3 + number) and door.key == KeyId(1 + number)
  }
}
