// keys FILE --target STEPS [--visit-all] [--empty-start] [--seed N] [--max-tests N]
//
// Places the keys in a dungeon by the old method and the new one, and prints both results.
import cli
import io
import system
import ./backward
import ./comparison
import ./dungeon_file
import ./empty_start
import ./plan { Target }
import ./refusal
import ./report
import ./tester { OutOfTests, TestLimit, has_been_right }

// Places the keys in a dungeon so that the player backtracks about as much as you ask.
data Options {
  file: cli.File,
  target: Target,                 // how many steps should lead back into a room already seen
  visit_all: Bool,                // require every room but the goal and those beyond it
  empty_start: Bool,              // put no key in the start room, even if that misses the target
  seed: u32 = 1,                  // change this for different placements
  max_tests: TestLimit = 10_000,  // the most tests that each method may use
}

Options is cli.Cli { file as "FILE", target as "-t --target STEPS" }

// An impossible dungeon can use up the tests too, and then no higher limit gives a placement.
const out_of_tests_advice =
  "neither method found a placement within the limit on tests, and the dungeon may be impossible. "
    + "Look for too few chests before the locked doors, and try a higher --max-tests"

const empty_start_advice =
  ". With --empty-start, the start room can't hold a key, and its chests don't count"

fn run(options: Options) {
  // **With --empty-start, the result has no key in the start room.**
  claim before report.text(dungeon, _, compared) {
    if options.empty_start {
      empty_start.holds_for(compared.searched.plan.placement, dungeon)
    }
  }

  // **The option never makes it refuse a dungeon that can be finished with an empty start.**
  claim every empty_start.clear(drawn) failed _ { empty_start.is_ruled_out(drawn) }
  claim every empty_start.clear(drawn) returned cleared {
    if fails backward.Impossible and has_been_right(cleared) { empty_start.is_ruled_out(drawn) }
  }

  var dungeon = dungeon_file.parse(io.read_text(options.file.path()))
  if options.visit_all { dungeon.require_all() }
  if options.empty_start { dungeon = empty_start.clear(dungeon) }
  compared = comparison.compare(dungeon, options.target, options.seed, options.max_tests)
  results = report.text(dungeon, options.target, compared)
  io.with_stdout(add => add(results))
}

fn report_error(exit_code: u8, message: Str) -> u8 {
  io.report(exit_code, "keys: {system.unquoted_line(message)}")
}

fn main() -> u8 {
  options = cli.read<Options>("keys") catch e { return cli.report(e) }
  run(options) catch failure {
    advice = if options.empty_start { empty_start_advice } else { "" }
    return match failure {
      io.Error(error) => report_error(2, "{error}")
      dungeon_file.Mistake(mistake) => report_error(2, "{mistake}")
      empty_start.PinnedInStart(pinned) =>
        report_error(1, refusal.for_pinned_in_start(pinned) + advice)
      backward.Impossible(why) => report_error(1, refusal.for_impossible(why) + advice)
      OutOfTests(_) => report_error(3, out_of_tests_advice + advice)
    }
  }

  0
}
