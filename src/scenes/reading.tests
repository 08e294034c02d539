// Reading the dungeon file: its mistakes, comments and names.
import server/scenarios { run_command }
import ../main { failure, from_both, refused, with_dungeon }

with scenarios

const england = "\u{1f3f4}\u{e0067}\u{e0062}\u{e0065}\u{e006e}\u{e0067}\u{e007f}"
const scotland = "\u{1f3f4}\u{e0067}\u{e0062}\u{e0073}\u{e0063}\u{e0074}\u{e007f}"
const two_flags = "start a\ngoal c\ndoor a b {england}\ndoor b c {scotland}\n"

test "a file that's missing or has a mistake exits with 2" {
  with_dungeon("start", () => {
    expect run_command("dungeon -t 0") == failure(2, "line 1: expected start ROOM")
    expect run_command("x -t 0") == failure(2, "\"x\": no such file or folder")
  })
}

test "a visit to the goal exits with 2" {
  with_dungeon("start hall\ngoal out\ndoor hall out\nvisit out\n", () => {
    expect run_command("dungeon --target 0")
      == failure(2, "line 4: out is the goal, so it can't be visited before the goal")
  })
}

test "a # in a name exits with 2, and prints no results" {
  (doors, line, word) = each(
    ("door hall cell#1 red\ndoor hall cell#2 blue\ndoor hall out gold\n", 3, "cell#1"),
    ("door hall out red#1\ndoor hall cell red#2\n", 3, "red#1"),
    ("door hall cell\ndoor hall out gold# the way out\n", 4, "gold#"),
  )

  with_dungeon("start hall\ngoal out\n{doors}", () => {
    rule = "a name can't hold #, and a comment needs a space before it"
    expect run_command("dungeon --target {each(0..=2)}")
      == failure(2, "line {line}: {word} has a # in it, but {rule}")
  })
}

test "a word with a # can't send a control character to the terminal" {
  with_dungeon("start a#\x1b[2J", () => {
    expect run_command("dungeon -t 0").stderr.starts_with("keys: line 1: a#\\x1b[2J has a # in it")
  })
}

test "a # where a word could begin is a comment" {
  dungeon = each(
    "#cell#1 is the only cell\nstart hall #1\ngoal out\t# see map#2\n  ## doors\n"
      + "door hall cell #red\ndoor hall out gold #\npin gold cell\n",
    "\u{feff}# saved with a byte order mark\nstart hall\u{a0}# after a no-break space\n"
      + "goal out \u{200b}# after an invisible mark\n"
      + "door hall cell\ndoor hall out gold\npin gold cell\n",
  )

  plan = """
    Backtracking: 1 of 3 steps, on target

    Keys:
      gold  in cell  (pinned)

    Walkthrough:
          start in hall
      1.  go to cell, take the gold key
      2.  back to hall
      3.  unlock the gold door, go to out
    """

  with_dungeon(dungeon, () => { expect run_command("dungeon --target 1") == from_both(plan) })
}

test "the flags of England and Scotland are two keys" {
  plan = """
    Backtracking: 0 of 2 steps, on target

    Keys:
      {england}  in a  (pinned)
      {scotland}  in b  (pinned)

    Walkthrough:
          start in a, take the {england} key
      1.  unlock the {england} door, go to b, take the {scotland} key
      2.  unlock the {scotland} door, go to c
    """

  with_dungeon("{two_flags}pin {england} a\npin {scotland} b\n", () => {
    expect run_command("dungeon --target 0") == from_both(plan)
  })
}

test "two flags can't share a chest" {
  with_dungeon("{two_flags}chest a\n", () => {
    expect run_command("dungeon --target 0") == refused("it has more keys than chests")
  })
}

test "two flags are two rooms, and a tag after anything else counts for nothing" {
  dungeon = """
    start {england}
    goal out
    door {england} {scotland} red
    door {scotland}\u{200b} out red\u{e0067}
    pin red {england}
    """

  plan = """
    Backtracking: 0 of 2 steps, on target

    Keys:
      red  in {england}  (pinned)

    Walkthrough:
          start in {england}, take the red key
      1.  unlock the red door, go to {scotland}
      2.  unlock the red door, go to out
    """

  with_dungeon(dungeon, () => { expect run_command("dungeon --target 0") == from_both(plan) })
}

test "a door that isn't joined to the start exits with 2" {
  with_dungeon("start hall\ngoal out\ndoor hall out\ndoor hal cell red\n", () => {
    expect run_command("dungeon --target 0")
      == failure(2, "line 4: no doors lead from the start to hal")
  })
}

test "a file may mix line endings, and ways to type an accent" {
  dungeon = "start hall\r\ngoal out # the way out\rdoor cell hall cl\u{e9}\r\n"
    + "door hall stair cle\u{301}\rdoor stair out gold\npin cle\u{301} hall\r\npin gold cell"
  plan = """
    Backtracking: 1 of 4 steps, on target

    Keys:
      clé   in hall  (pinned)
      gold  in cell  (pinned)

    Walkthrough:
          start in hall, take the clé key
      1.  unlock the clé door, go to cell, take the gold key
      2.  back to hall
      3.  unlock the clé door, go to stair
      4.  unlock the gold door, go to out
    """

  with_dungeon(dungeon, () => { expect run_command("dungeon --target 1") == from_both(plan) })
}
