import ./samples
import ./shuffle

// These dungeons leave the shuffle no choice.
fn shown(drawing: Str, target: Target) -> Text {
  dungeon = samples.parsed(drawing)
  plan = shuffle.until_solvable(dungeon, 1, 1).plan else panic("it can be finished")
  plan_text(dungeon, target, plan)
}

test "a door is unlocked once, and a key is taken once" {
  drawing = """
    start hall
    goal exit
    door hall cell red
    door hall exit blue
    door hall vault jade
    chest cell
    pin red hall
    pin jade vault
    """

  expect shown(drawing, 1) == """
    Backtracking: 1 of 3 steps, on target

    Keys:
      red   in hall   (pinned)
      blue  in cell
      jade  in vault  (pinned)  (out of reach)

    Walkthrough:
          start in hall, take the red key
      1.  unlock the red door, go to cell, take the blue key
      2.  back to hall
      3.  unlock the blue door, go to exit

    """
  expect shown(drawing, 0).starts_with("Backtracking: 1 of 3 steps, 1 over the target of 0\n")
  expect shown(drawing, 5).starts_with("Backtracking: 1 of 3 steps, 4 under the target of 5\n")
}

test "a dungeon may have no keys" {
  expect shown("start a\ngoal b\ndoor a b", 0).contains("Keys:\n  none\n")
}
