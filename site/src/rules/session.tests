import ./samples { side_street }

const hamlet = Town { streets: [50, 300, 600, 950].map(life => side_street(life)) }

fn session_at(years: Int) -> Session {
  var session = Session(Run(3, hamlet), 20_000)
  session.go_to(years)
  session
}

fn budgets(session: Session) -> List<Int> { session.run.years.map(year => year.decision.budget) }

test "a cut stays in force, but a grant is for one year" {
  var session = session_at(1)
  session.set_budget(5000)
  session.set_granted(1, true)
  session.go_to(3)
  expect budgets(session) == [20_000, 5000, 5000]
  expect session.run.years.map(year => year.decision.granted.size) == [0, 1, 0]
}

test "looking back loses neither the later years nor a half-made decision" {
  var session = session_at(5)
  session.set_budget(7000)
  session.go_to(1)
  expect session.decision().budget == 20_000
  session.go_to(5)
  expect session.run == session_at(5).run and session.decision().budget == 7000
}

test "deciding an old year differently replaces the years after it, once it's run" {
  var session = session_at(5)
  session.go_to(2)
  session.set_budget(0)
  expect session.would_replace_years() and session.run.years.size == 5
  session.step()
  expect budgets(session) == [20_000, 20_000, 0]
}

test "a change that's taken back replaces nothing" {
  var session = session_at(5)
  session.go_to(2)
  session.set_granted(0, true)
  session.set_granted(0, true)
  session.set_granted(0, false)
  session.step()
  expect session.run.years.size == 5
}

test "the timeline stops at both ends" {
  expect session_at(99).shown == 30 and session_at(-1).shown == 0
}

test "the plan that's proposed is the plan that's run" (years: u8, budget: Budget, street: u8) {
  var session = session_at(years % 30)
  session.set_budget(budget)
  session.set_granted(street % 4, true)
  proposed = Policy.all.map(policy => session.proposal(policy))
  session.step()
  expect proposed == Policy.all.map(policy => session.run.years[years % 30].of(policy).plan)
}
