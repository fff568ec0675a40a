import ./link
import ./requests { requests_after }
import ./samples { side_street }

const hamlet = Town { streets: [50, 300, 600, 950].map(life => side_street(life)) }

fn session_at(years: Int) -> Session {
  var session = Session(Run(3, hamlet), 20_000)
  session.go_to(years)
  session
}

fn budgets(session: Session) -> List<Int> { session.run.years.map(year => year.decision.budget) }

test "a cut stays in force, but a grant is for one year" {
  var session = session_at(1)
  session.set_budget(5000)
  session.set_granted(1, true)
  session.go_to(3)
  expect budgets(session) == [20_000, 5000, 5000]
  expect session.run.years.map(year => year.decision.granted.size) == [0, 1, 0]
}

test "a choice stands until it's changed, and each played year keeps its own" {
  (off, on) = (Choices {}, Choices { counts_traffic: true, promise: :ten })
  var session = session_at(1)
  session.set_choices(on)
  session.go_to(2)
  session.set_budget(5000)
  session.set_granted(1, true)
  session.go_to(4)
  session.set_choices(off)
  session.go_to(6)
  expect session.run.years.map(year => year.decision.choices) == [off, on, on, on, off, off]
  session.go_to(2)
  expect session.choices(:upkeep) == on and session.choices(:worst_first) == off
}

test "looking back loses neither the later years nor a half-made decision" {
  var session = session_at(5)
  session.set_budget(7000)
  session.go_to(1)
  expect session.decision().budget == 20_000
  session.go_to(5)
  expect session.run == session_at(5).run and session.decision().budget == 7000
}

test "deciding an old year differently replaces the years after it, once it's run" {
  var session = session_at(5)
  session.go_to(2)
  session.set_budget(0)
  expect session.would_replace_years() and session.run.years.size == 5
  session.step()
  expect budgets(session) == [20_000, 20_000, 0]
}

test "replacing a year drops the changes to later years, which were for another town" {
  var session = session_at(3)
  session.set_budget(7000)
  session.go_to(1)
  session.set_budget(0)
  session.go_to(4)
  expect budgets(session) == [20_000, 0, 0, 0]
}

test "a change that's taken back replaces nothing" {
  var session = session_at(5)
  session.go_to(2)
  session.set_granted(0, true)
  session.set_granted(0, true)
  session.set_granted(0, false)
  session.step()
  expect session.run.years.size == 5
}

test "a second press can't adopt a change that was left, and only a played year's is held" {
  (years, left) = each((2, ChangeState.held), (5, ChangeState.left))
  var session = session_at(5)
  session.go_to(years)
  expect session.change_state() == :unchanged and session.can_adopt(true)
  session.set_choices(Choices { promise: :ten })
  expect session.change_state() == :confirmed and session.can_adopt(true)
  session.go_to(0)
  session.go_to(years)
  session.set_choices(Choices { promise: :ten })
  expect session.change_state() == left and session.can_step() == (left == :left)
  expect session.can_adopt(false) and not session.can_adopt(true)
}

test "the timeline stops at both ends" {
  expect session_at(99).shown == 30 and session_at(-1).shown == 0
}

test "the plan that's proposed is the plan that's run" (
  years: u8,
  budget: Budget,
  street: u8,
  choices: Choices,
) {
  var session = session_at(years % 30)
  session.set_budget(budget)
  session.set_choices(choices)
  session.set_granted(street % 4, true)
  proposed = Policy.all.map(policy => session.proposal(policy))
  session.step()
  expect proposed == Policy.all.map(policy => session.run.years[years % 30].of(policy).plan)
}

// There are few choices, so that a year is often decided again, or decided as it was before.
type Few = Int where 0 <= it <= 5

type Move =
  | step
  | go_to(Few)
  | set_budget(Few)
  | set_choices(Choices)
  | toggle_grant(Few)
  | confirm
  | discard_changes

fn make(edit session: Session, move: Move) {
  match move {
    :step => session.step()
    :go_to(years) => session.go_to(years)
    :set_budget(tens) => session.set_budget(tens * 10_000)
    :set_choices(choices) => session.set_choices(choices)
    :toggle_grant(id) => session.set_granted(id, not session.decision().granted.has(id))
    :confirm => session.confirm()
    :discard_changes => session.discard_changes()
  }
}

test "once she has left a hearing, no moving about loses a played year" (
  moves: List<Move>,
  looks: List<Move>,
) {
  var session = session_at(5)
  for move in moves { make(edit session, move) }

  if session.shown == 0 { return }
  played = session.run.years.map(year => year.decision)
  session.go_to(session.shown - 1)
  for look in looks.filter(it => it is :step | :go_to(_)) {
    make(edit session, look)
    expect session.run.years.map(year => year.decision).starts_with(played)
  }
}

// All that a session has to remember: the years' decisions, her place, her unrun changes, and
// whether she has acted at this hearing.
data Notes {
  played: List<Decision> = [],
  shown: Int = 0,
  changes: Map<Int, Decision> = Map(),
  has_acted: Bool = false,
}

fn Notes.coming(self) -> Decision {
  if @changes.get(@shown) is some(decision) { return decision }
  if @shown < @played.size { return @played[@shown] }
  Decision { ..(@played.last() else Decision { budget: 20_000 }), granted: [] }
}

fn Notes.run_a_year(edit self) {
  if @shown == 30 { return }
  decision = @coming()
  if @played.get(@shown) != decision {
    if @shown < @played.size and not @has_acted { return }
    @played = @played[..@shown] + [decision]
    @changes.retain((years, _) => years < @shown)
  }

  @shown += 1
  @has_acted = false
}

test "after any moves, a session agrees with plain notes, and its link reads back" (
  moves: List<Move>,
) {
  var session = session_at(0), notes = Notes {}
  for move in moves {
    match move {
      :step => {
        session.step()
        notes.run_a_year()
      }
      :go_to(years) => {
        session.go_to(years)
        for _ in notes.shown..years { notes.run_a_year() }
        if years < notes.shown { notes = Notes { ..notes, shown: years, has_acted: false } }
      }
      :set_budget(tens) => {
        session.set_budget(tens * 10_000)
        notes.changes[notes.shown] = Decision { ..notes.coming(), budget: tens * 10_000 }
        notes.has_acted = true
      }
      :set_choices(choices) => {
        session.set_choices(choices)
        if choices != notes.coming().choices {
          notes.changes[notes.shown] = Decision { ..notes.coming(), choices }
          notes.has_acted = true
        }
      }
      :toggle_grant(choice) => {
        requests = requests_after(session.run, session.shown)
        street = requests.get(choice % 2)?.street else continue
        var decision = notes.coming()
        session.set_granted(street, not decision.granted.has(street))
        match decision.granted.find(street) {
          some(at) => _ = decision.granted.remove(at)
          none => decision.granted.push(street)
        }

        notes.changes[notes.shown] = decision
        notes.has_acted = true
      }
      :confirm => {
        session.confirm()
        notes.has_acted = true
      }
      :discard_changes => {
        session.discard_changes()
        _ = notes.changes.swap_remove(notes.shown)
      }
    }

    expect session.shown == notes.shown and session.decision() == notes.coming()
    expect session.run.years.map(year => year.decision) == notes.played
  }

  expect link.read_run(link.write(session.run), hamlet) == session.run
}
