// Reads the text in which a student describes a dungeon. README.md gives the format.
import graph
import unicode
import ./dungeon { ChestId, Door, DoorKey, Dungeon, KeyId, RoomId, pins_are_apart }

pub data Mistake { line: Int? = none, message: Text }

pub Mistake is Shown {
  fn text(self) -> Text {
    if @line is some(line) { "line {line}: {@message}" } else { @message }
  }
}

table Keyword | usage: Str             | fewest_names: Int | most_names: Int {
  door        | "door ROOM ROOM [KEY]" | 2                 | 3
  start       | "start ROOM"           | 1                 | 1
  goal        | "goal ROOM"            | 1                 | 1
  chest       | "chest ROOM"           | 1                 | 1
  pin         | "pin KEY ROOM"         | 2                 | 2
  visit       | "visit ROOM"           | 1                 | 1
}

type Line { number: Int, keyword: Keyword, names: List<Str> }

fn Line.mistake(self, message: Str) -> Mistake { Mistake { line: @number, message } }

// Words that look the same have the same spelling, however their accents were typed, and whatever
// invisible marks they hold. The tags straight after a black flag count, since they say whose flag
// is shown.
type Spelling = distinct Text

const black_flag = '\u{1f3f4}'

fn is_tag(char: Char) -> Bool { char is '\u{e0020}'..='\u{e007f}' }

fn spelling(word: Str) -> Spelling {
  var visible = "", is_in_flag = false
  for char in word.chars {
    is_in_flag = char == black_flag or (is_in_flag and is_tag(char))
    if is_in_flag or not unicode.is_default_ignorable(char) { visible.push_char(char) }
  }

  Spelling(unicode.nfc(visible))
}

// A # begins a comment only where a word could begin. Nobody can tell whether gold#note is a name,
// or a name and a comment, so that's a mistake.
fn without_comment(number: Int, text: Str) -> Str {
  (code, some(comment)) = text.cut('#') else return text
  word_start = unicode.split_suffix_where(code, char => not char.is_space()).1
  if spelling(word_start) != "" {
    word_end = unicode.split_prefix_where(comment, char => not char.is_space()).0
    rule = "a name can't hold #, and a comment needs a space before it"
    fail Mistake { line: number, message: "{word_start}#{word_end} has a # in it, but {rule}" }
  }

  code
}

// Returns none for a line that's blank or only a comment.
fn parse_line(number: Int, text: Str) -> Line? {
  code = without_comment(number, text)
  if code.words().any(word => word.chars.any(char => char.is_unsafe_to_print())) {
    fail Mistake { line: number, message: "it has a control character" }
  }

  words = unicode.words(code).filter(word => spelling(word) != "")
  first = try words.first()
  keyword = Keyword.from_name(Str(spelling(first))) else fail Mistake {
    line: number,
    message: "expected door, start, goal, chest, pin or visit, not {first}",
  }

  line = Line { number, keyword, names: copy words[1..] }
  if not keyword.fewest_names <= line.names.size <= keyword.most_names {
    fail line.mistake("expected {keyword.usage}")
  }

  line
}

// The rooms and keys, numbered in the order that the doors first name them, and as typed there.
type Names {
  rooms: List<Text> = [],
  keys: List<Text> = [],
  room_ids: Map<Spelling, RoomId> = Map(),
  key_ids: Map<Spelling, KeyId> = Map(),
}

fn Names.add_door(edit self, line: Line) -> Door {
  from = @add_room(line.names[0])
  to = @add_room(line.names[1])
  if from == to { fail line.mistake("a door joins two different rooms") }
  Door { from, to, key: line.names.get(2).map(name => @add_key(name)) }
}

fn Names.add_room(edit self, name: Str) -> RoomId {
  id = @room_ids.get_or_insert(spelling(name), RoomId(@rooms.size))
  if Int(id) == @rooms.size { @rooms.push(name) }
  id
}

fn Names.add_key(edit self, name: Str) -> KeyId {
  id = @key_ids.get_or_insert(spelling(name), KeyId(@keys.size))
  if Int(id) == @keys.size { @keys.push(name) }
  id
}

fn Names.room(self, line: Line, position: Size) -> RoomId {
  name = line.names[position]
  @room_ids.get(spelling(name)) else fail line.mistake("no door leads to a room named {name}")
}

fn Names.key(self, line: Line, position: Size) -> KeyId {
  name = line.names[position]
  @key_ids.get(spelling(name)) else fail line.mistake("no door needs a key named {name}")
}

fn lines_with(lines: [Line], keyword: Keyword) -> List<Line> {
  lines.filter(line => line.keyword == keyword)
}

fn only_room(lines: [Line], keyword: Keyword, names: Names) -> RoomId {
  match lines_with(lines, keyword) {
    [] => fail Mistake { message: "the dungeon has no {keyword.name} line" }
    [line] => names.room(line, 0)
    [first, second, ..] =>
      fail second.mistake("line {first.number} already gives the {keyword.name}")
  }
}

fn room_to_visit(line: Line, goal: RoomId, names: Names) -> RoomId {
  room = names.room(line, 0)
  if room == goal {
    fail line.mistake("{line.names[0]} is the goal, so it can't be visited before the goal")
  }

  room
}

// A door that's cut off from the start usually has a misspelled room.
fn check_connected(dungeon: Dungeon, door_lines: [Line]) {
  var joined = graph.UnionFind.new()
  for door in dungeon.doors.drawn { _ = joined.union(Int(door.from), Int(door.to)) }
  for at, door in dungeon.doors.drawn {
    if joined.find(Int(door.from)) != joined.find(Int(dungeon.start)) {
      fail door_lines[at].mistake("no doors lead from the start to {dungeon.rooms[door.from]}")
    }
  }
}

pub fn parse(text: Str) -> Dungeon {
  with_line_feeds = text.replace("\r\n", "\n").replace("\r", "\n")
  var lines = List<Line>()
  for index, line_text in with_line_feeds.lines() {
    if parse_line(index + 1, line_text) is some(line) { lines.push(line) }
  }

  var names = Names {}
  door_lines = lines_with(lines, :door)
  drawn = door_lines.map(line => names.add_door(line))
  start = only_room(lines, :start, names)
  goal = only_room(lines, :goal, names)

  var chests = lines_with(lines, :chest).map(line => names.room(line, 0))
  if chests.is_empty() {
    chests = names.room_ids.values().filter(room => room != goal)
  }

  // A pinned key brings a chest of its own, so it takes none from the loose keys.
  var keys = names.keys.map(name => DoorKey { name })
  for line in lines_with(lines, :pin) {
    edit key = keys[Int(names.key(line, 0))]
    if key.pin is not none { fail line.mistake("the {key.name} key is already pinned") }
    key.pin = ChestId(chests.size)
    chests.push(names.room(line, 1))
  }

  visits = lines_with(lines, :visit).map(line => room_to_visit(line, goal, names))
  dungeon = Dungeon(names.rooms, keys, chests, drawn, start, goal, visits)
  check_connected(dungeon, door_lines)
  dungeon
}
