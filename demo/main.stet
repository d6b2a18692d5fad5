// Estimates how many orchids grow in a meadow, and draws the plots that it had to visit. Pass a
// number to use it as the seed.
import patchy { Layout, Plan, Survey, Unit }
import random

// Each character is a plot, and a digit is its number of orchids.
const meadow: List<Text> = [
  "........................",
  "...132..................",
  "..26851..........1......",
  "..14973.................",
  "....21..................",
  "..................241...",
  ".................3795...",
  "..1..............1563...",
  "..........13.......2....",
  "..........462...........",
  "...........1..........1.",
  "........................",
]

const columns = meadow[0].size

// In a real survey, this is the step that costs something.
fn count_orchids(plot: Unit) -> F64 {
  F64(meadow[plot / columns][plot % columns].to_digit(10) else 0)
}

fn picture_of(survey: Survey, plot: Unit) -> Text {
  orchids = survey.value_of(plot) else return " . "
  if survey.starting_sample.has(plot) { "[{orchids}]" } else { " {orchids} " }
}

fn report(seed: Int) -> List<Text> {
  var rng = random.new(seed)
  layout = Layout.grid(columns, meadow.size)
  var survey = Survey.draw(layout, 40, Plan { threshold: 2.0, budget: 90 }, n => rng.below(n))
  survey.run(count_orchids)

  var lines = List.filled_by(meadow.size, row => {
    List.filled_by(columns, column => picture_of(survey, row * columns + column)).join("")
  })

  lines.push(
    "Visited {survey.request_count} of {layout.unit_count} plots, starting with those in brackets."
  )
  lines.push(match survey.outcome() {
    :complete(found) => "About {found.total.round()} orchids, with a standard error of {found.standard_error.round()}."
    :incomplete(shortfall) =>
      "Incomplete: the budget fell short by at least {shortfall.unmeasured.size}."
  })

  lines.push("The meadow really has {List.filled_by(layout.unit_count, count_orchids).sum()}.")
  lines
}

fn main() -> u8 {
  given = match Env.args() {
    [] => some(2)
    [argument] => argument.to_int()
    else => none
  }

  seed = given else {
    Log.line("the only argument is an optional seed, which is a whole number")
    return 2
  }

  for line in report(seed) { Console.print(line) }
  0
}
