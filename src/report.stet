// Words the results for a student.
import unicode
import ./comparison { Comparison, Searched }
import ./dungeon { Dungeon, KeyId, RoomId }
import ./placement { Placement }
import ./plan { Plan, Target }
import ./shuffle { CutOff, Shuffled }

pub fn text(dungeon: Dungeon, target: Target, comparison: Comparison) -> Text {
  proved require comparison.is_sound(dungeon) and comparison.is_no_worse(target)

  old_section(dungeon, target, comparison.shuffled)
    + "\n"
    + new_section(dungeon, target, comparison.searched)
}

fn old_section(dungeon: Dungeon, target: Target, shuffled: Shuffled) -> Text {
  proved require shuffled.is_sound(dungeon)

  heading = "== Old method: shuffle until solvable ==\nTests: {shuffled.tests}\n"
  heading + match shuffled.outcome {
    :finished(plan) => plan_text(dungeon, target, plan)
    :cut_off(cut_off) => cut_off_text(dungeon, cut_off)
    :out_of_tests => "None of its shuffles could be finished.\n"
  }
}

fn cut_off_text(dungeon: Dungeon, cut_off: CutOff) -> Text {
  proved require cut_off.is_sound(dungeon)

  """
    Its placement cuts off required rooms: {cut_off.rooms.map(room => dungeon.rooms[room]).join(", ")}

    Keys:
    {key_table(dungeon, cut_off.placement, cut_off.out_of_reach)}
    """
}

fn new_section(dungeon: Dungeon, target: Target, searched: Searched) -> Text {
  proved require searched.plan.is_sound(dungeon)

  (placing, exchanging) = (searched.tests_to_place, searched.tests_to_exchange)
  var section = "== New method: place backward, then exchange ==\n"
  section.add("Tests: {placing + exchanging} ({placing} to place, {exchanging} to exchange)\n")
  if searched.is_based_on_old {
    section.add("It couldn't match the old placement by itself, so it carried on from that one.\n")
  }

  section + plan_text(dungeon, target, searched.plan)
}

fn plan_text(dungeon: Dungeon, target: Target, plan: Plan) -> Text {
  proved require plan.is_sound(dungeon)

  """
    Backtracking: {backtracking_text(plan, target)}

    Keys:
    {key_table(dungeon, plan.placement, plan.out_of_reach)}
    Walkthrough:
    {walkthrough_table(dungeon, plan)}
    """
}

fn backtracking_text(plan: Plan, target: Target) -> Text {
  backtracking = plan.walkthrough.backtracking
  steps = plan.walkthrough.steps.size
  amount = "{backtracking} of {steps} {if steps == 1 { "step" } else { "steps" }}"
  if backtracking == target { return "{amount}, on target" }
  side = if backtracking > target { "over" } else { "under" }
  "{amount}, {plan.distance_from(target)} {side} the target of {target}"
}

// The empty first column indents a table.
fn key_table(dungeon: Dungeon, placement: Placement, out_of_reach: [KeyId]) -> Text {
  if dungeon.keys.is_empty() { return "  none\n" }
  var rows = List<List<Text>>()
  for at, room in placement.rooms(dungeon) {
    key = dungeon.keys[at]
    var row: List<Text> = ["", key.name, "in {dungeon.rooms[room]}"]
    if key.pin is not none { row.push("(pinned)") }
    rows.push(row)
  }

  for key in out_of_reach { rows[Int(key)].push("(out of reach)") }
  unicode.format_table(rows, [])
}

fn walkthrough_table(dungeon: Dungeon, plan: Plan) -> Text {
  // What's said on first entering each room.
  var finds = List.filled(dungeon.rooms.size, Text(""))
  for room in dungeon.visits { finds[Int(room)] = " (required)" }
  for key, room in plan.placement.rooms(dungeon) {
    finds[Int(room)].add(", take the {dungeon.keys[key].name} key")
  }

  var rows: List<List<Text>> = [
    ["", "", "start in {dungeon.rooms[dungeon.start]}{finds[Int(dungeon.start)]}"],
  ]
  var visited = Set.of([dungeon.start]), unlocked = Set<(RoomId, RoomId, KeyId)>()
  for at, step in plan.walkthrough.steps {
    var action = ""
    if step.key is some(key)
        and unlocked.add((min(step.from, step.to), max(step.from, step.to), key)) {
      action.add("unlock the {dungeon.keys[key].name} door, ")
    }

    room = dungeon.rooms[step.to]
    action.add(
      if visited.add(step.to) { "go to {room}{finds[Int(step.to)]}" } else { "back to {room}" }
    )
    rows.push(["", "{at + 1}.", action])
  }

  unicode.format_table(rows, [:left, :right])
}
