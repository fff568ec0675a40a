// A run as it's written in a link. Only the seed and the decisions are kept, and the years are
// played again from those, so that no link can put a town in a state that breaks its rules.
//
// "7-400000.2.33-300000" is seed 7, a year with two streets granted, and a year with a cut. A
// year's choices follow its budget, so "400000tsw10.2" counts traffic, seals with what's left and
// promises ten years.
import ./choices { Choices, Promise }
import ./conditions { Seed }
import ./requests { requests_after }
import ./run { Budget, Decision, Run }
import ./town { Town }

pub fn write(run: Run) -> Text {
  var text = "{run.seed}"
  for year in run.years {
    text.add("-{year.decision.budget}{write_choices(year.decision.choices)}")
    for street in year.decision.granted { text.add(".{street}") }
  }

  text
}

// This is none for text that isn't a run, or that grants what nobody asked for. It takes any budget
// in range, even between the slider's steps, so a link that's cut short may read as another run.
pub fn read_run(text: Str, start: Town) -> Run? {
  parts = text.split('-').list()
  var run = Run(try Seed.of(try parts[0].to_int()), start)
  for part in parts[1..] {
    decision = try read_decision(part)
    if run.is_over() or not was_possible(decision, run) { return none }
    run.advance(decision)
  }

  run
}

fn read_decision(text: Str) -> Decision? {
  parts = text.split('.').list()
  var granted = List<Int>()
  for street in parts[1..] { granted.push(try street.to_int()) }

  // The budget ends at the first letter, which starts the choices.
  head = parts[0]
  end = head.bytes.find_where(byte => byte is 'a'..='z') else head.size
  budget = try Budget.of(try head[..end].to_int())
  Decision { budget, granted, choices: try read_choices(head[end..]) }
}

fn write_choices(choices: Choices) -> Text {
  var letters = ""
  if choices.counts_traffic { letters.add("t") }
  if choices.seals_with_whats_left { letters.add("s") }
  if choices.promise is some(promise) { letters.add("w{promise.years}") }
  letters
}

// Letters only count if they're just what those choices are written as, so none can be repeated,
// unknown or out of order.
fn read_choices(letters: Str) -> Choices? {
  choices = Choices {
    counts_traffic: letters.has('t'),
    seals_with_whats_left: letters.has('s'),
    promise: Promise.all.first_where(promise => letters.ends_with("w{promise.years}")),
  }

  if write_choices(choices) == letters { choices } else { none }
}

fn was_possible(decision: Decision, run: Run) -> Bool {
  asking = requests_after(run, run.years.size).map(request => request.street)
  has_repeats = Set.of(decision.granted).size < decision.granted.size
  not has_repeats and decision.granted.all(street => asking.has(street))
}
