// Words the reasons that no placement can finish a dungeon.
import ./backward { Impossible }
import ./empty_start { PinnedInStart }

pub fn for_impossible(why: Impossible) -> Text {
  even_so = "even for a player who has all the others"
  because(match why {
    :too_few_chests => "it has more keys than chests"
    :beyond_goal(room) => "the required room {room} is beyond the goal"
    :cut_off_by_pins(room) => "the pinned keys cut off the required room {room}, {even_so}"
    :blocked_by_pins => "the pinned keys block the goal, {even_so}"
    :chests_too_late => "too few of its chests come before the locked doors"
  })
}

pub fn for_pinned_in_start(pinned: PinnedInStart) -> Text {
  because("the {pinned.key} key is pinned in the start room")
}

fn because(reason: Str) -> Text { "no placement can finish this dungeon: {reason}" }
