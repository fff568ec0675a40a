// A run as it's written in a link. Only the seed and the decisions are kept, and the years are
// played again from those, so that no link can put a town in a state that breaks its rules.
//
// "7-400000.2.33-300000" is seed 7, a year with two streets granted, and a year with a cut. A
// year's choices follow its budget, so "400000tsw10.2" counts traffic, seals with what's left and
// promises ten years.
import ./choices { Choices, Promise }
import ./conditions { Seed }
import ./requests { requests_after }
import ./run { Budget, Decision, Run }
import ./town { Town }

pub fn write(run: Run) -> Text {
  var text = "{run.seed}"
  for year in run.years {
    text.add("-{year.decision.budget}")
    if year.decision.choices.counts_traffic { text.add("t") }
    if year.decision.choices.seals_with_whats_left { text.add("s") }
    if year.decision.choices.promise is some(promise) { text.add("w{promise.years}") }
    for street in year.decision.granted { text.add(".{street}") }
  }

  text
}

// This is none for text that isn't a run, or that grants what nobody asked for. It takes any budget
// in range, even between the slider's steps, so a link that's cut short may read as another run.
pub fn read_run(text: Str, start: Town) -> Run? {
  parts = text.split('-').list()
  var run = Run(try Seed.of(try parts[0].to_int()), start)
  for part in parts[1..] {
    decision = try read_decision(part)
    if run.is_over() or not was_possible(decision, run) { return none }
    run.advance(decision)
  }

  run
}

fn read_decision(text: Str) -> Decision? {
  parts = text.split('.').list()
  var granted = List<Int>()
  for street in parts[1..] { granted.push(try street.to_int()) }

  (switches, wait) = parts[0].cut('w')
  funding = switches.strip_suffix("s") else switches
  budget = funding.strip_suffix("t") else funding
  var choices = Choices {
    counts_traffic: funding.ends_with("t"),
    seals_with_whats_left: switches.ends_with("s"),
  }

  if wait is some(years) {
    choices.promise = try Promise.all.first_where(promise => "{promise.years}" == years)
  }

  Decision { budget: try Budget.of(try budget.to_int()), granted, choices }
}

fn was_possible(decision: Decision, run: Run) -> Bool {
  asking = requests_after(run, run.years.size).map(request => request.street)
  has_repeats = Set.of(decision.granted).size < decision.granted.size
  not has_repeats and decision.granted.all(street => asking.has(street))
}
