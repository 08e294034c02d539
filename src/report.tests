import ./comparison
import ./model
import ./playtest
import ./samples
import ./shuffle

// These dungeons leave the shuffle no choice.
fn shown(drawing: Str, target: Target) -> Text {
  dungeon = samples.parsed(drawing)
  plan = shuffle.until_solvable(dungeon, 1, 1).plan() else panic("it can be finished")
  plan_text(dungeon, target, plan)
}

test "a door is unlocked once, and a key is taken once" {
  drawing = """
    start hall
    goal exit
    door hall cell red
    door hall exit blue
    door hall vault jade
    chest cell
    pin red hall
    pin jade vault
    """

  expect shown(drawing, 1) == """
    Backtracking: 1 of 3 steps, on target

    Keys:
      red   in hall   (pinned)
      blue  in cell
      jade  in vault  (pinned)  (out of reach)

    Walkthrough:
          start in hall, take the red key
      1.  unlock the red door, go to cell, take the blue key
      2.  back to hall
      3.  unlock the blue door, go to exit

    """
  expect shown(drawing, 0).starts_with("Backtracking: 1 of 3 steps, 1 over the target of 0\n")
  expect shown(drawing, 5).starts_with("Backtracking: 1 of 3 steps, 4 under the target of 5\n")
}

test "a dungeon may have no keys" {
  expect shown("start a\ngoal b\ndoor a b", 0).contains("Keys:\n  none\n")
}

test "each door that a key opens is unlocked once, from whichever side" {
  drawing = "start a\ngoal z\ndoor a b red\ndoor a c red\ndoor c z blue\npin red a\nchest b"
  expect shown(drawing, 0).ends_with("""
    Walkthrough:
          start in a, take the red key
      1.  unlock the red door, go to b, take the blue key
      2.  back to a
      3.  unlock the red door, go to c
      4.  unlock the blue door, go to z

    """)
}

test "a room that a visit line names is marked on its first entry, before its keys" {
  drawing = "start a\ngoal z\ndoor a b\ndoor a z red\nchest b\nvisit a\nvisit b\nvisit b"
  expect shown(drawing, 0).ends_with("""
    Walkthrough:
          start in a (required)
      1.  go to b (required), take the red key
      2.  back to a
      3.  unlock the red door, go to z

    """)
}

test "every key that's out of reach is marked, and so is one beyond the goal" {
  drawing = """
    start a
    goal z
    door a z
    door z yard
    door a vault red
    door vault crypt blue
    door vault well jade
    door vault pit gold
    pin red vault
    pin blue yard
    pin jade crypt
    chest pit
    """

  expect shown(drawing, 0).contains("""
    Keys:
      red   in vault  (pinned)        (out of reach)
      blue  in yard   (pinned)        (out of reach)
      jade  in crypt  (pinned)        (out of reach)
      gold  in pit    (out of reach)

    """)
}

// Follows a section by the drawing's text, and compares its route with the model's.
fn check_printed(drawing: Str, dungeon: Dungeon, target: Int, section: Str) {
  reading = playtest.check_section(drawing, section)
  key_rooms = dungeon.keys.map(key => {
    RoomId(dungeon.rooms.find(reading.key_rooms[key.name]) else panic("no such room"))
  })

  steps = model.walk(dungeon, key_rooms) else panic("the placement can't be finished")
  expect reading.entered == steps.map(step => dungeon.rooms[step.to])

  excess = reading.backtracking - target
  expect section.contains(", on target\n") == (excess == 0)
  expect section.contains(", {excess} over the target of {target}\n") == (excess > 0)
  expect section.contains(", {-excess} under the target of {target}\n") == (excess < 0)
}

test "both methods' keys, marks and walkthroughs are true to the drawing" {
  (has_visits, visits_all) = (each(false, true), each(false, true))
  var with_several_marks = 0
  for seed in 0..200 {
    for plain in [samples.small_text(u32(seed)), samples.tangled_text(u32(seed))] {
      drawing = samples.with_visits_if(has_visits, plain, u32(seed))
      var dungeon = samples.parsed(drawing)
      if visits_all { dungeon.require_all() }
      target = seed % 8
      compared = comparison.compare(dungeon, target, u32(seed), 30) catch _ { continue }
      (old_text, new_text) = playtest.sections(text(dungeon, target, compared))
      check_printed(drawing, dungeon, target, new_text)
      if compared.shuffled.plan() is not none { check_printed(drawing, dungeon, target, old_text) }
      if compared.shuffled.outcome is :cut_off(_) { _ = playtest.check_keys(drawing, old_text) }
      if old_text.count("(out of reach)") > 1 { with_several_marks += 1 }
    }
  }

  expect with_several_marks > 10
}
