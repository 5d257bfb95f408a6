// A bounded search for a tiling. It always covers the square with the fewest options next, and
// backs up at a dead end.
import ./placements { Placement }
import ./puzzle { Puzzle }
import ./search/options { Options }
import ./search/state { State }
import ./supply
import ./work { Meter }

pub type Outcome = found(List<Placement>) | missed(Miss)

// Why no tiling was found. `stopped` has the steps that were taken.
pub type Miss = exhausted | stopped(Int)

// A step is laying one piece, whether or not it's taken up again. Some steps take a thousand times
// as long as others, so only a limit on their work bounds the wait. src/work.stet defines a visit.
pub data Limit { steps: Int, visits: Int = Int.max_value() }

// This many visits take 5 to 15 seconds. With fewer, some tilings that users rely on would be lost.
pub const default_limit = Limit { steps: 1_000_000, visits: 24_000_000_000 }

// The options for one square. Those before `next` have been tried, and the last of them is laid.
type Choice { options: List<Size>, next: Size = 0 }

pub fn find_tiling(puzzle: Puzzle, placements: [Placement], limit: Limit) -> Outcome {
  spare_area = supply.spare_area(puzzle) else return :missed(:exhausted)
  if supply.falls_short(puzzle, puzzle.pieces) { return :missed(:exhausted) }
  options = Options(puzzle, placements)
  var state = State(puzzle, options, spare_area), meter = Meter()
  var choices = List<Choice>(), steps = 0
  loop {
    if not state.is_short_of_room(edit meter) {
      square = state.tightest_square(edit meter) else return :found(laid_tiles(options, choices))
      choices.push(Choice { options: state.open.among(options.by_square[square], edit meter) })
    }

    option = back_up(edit state, edit choices, options, edit meter) else return :missed(:exhausted)
    if steps >= limit.steps or meter.visits > limit.visits { return :missed(:stopped(steps)) }
    steps += 1
    state.lay(options, option, edit meter)
  }
}

fn laid_tiles(options: Options, choices: [Choice]) -> List<Placement> {
  choices.map(choice => options.placements[choice.options[choice.next - 1]])
}

// Takes up pieces until some choice has an option left to try, and returns that option.
fn back_up(
  edit state: State,
  edit choices: List<Choice>,
  options: Options,
  edit meter: Meter,
) -> Size? {
  while edit choices.last() is some(choice) {
    if choice.next > 0 {
      state.take_up(options, choice.options[choice.next - 1], edit meter)
    }

    if choice.options.get(choice.next) is some(option) {
      choice.next += 1
      return option
    }

    _ = choices.pop()
  }

  none
}
