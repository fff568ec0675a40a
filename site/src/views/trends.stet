// Charts of how the two towns have fared, and of where their money went.
import ../rules/figures
import ../rules/plan { Policy }
import ../rules/town { TownYear }
import ../rules/treatment { Treatment }
import ../state
import ../words
import ./chart { Chart, points_of, round_up, x_of, y_of }

live years = state.session.run.years[..state.session.shown].list()

pub view Trends() {
  <div class="trends">
    <Scores/>
    for policy in Policy.all { <Spending policy={policy}/> }
  </div>
}

fn scores(policy: Policy) -> List<Int> {
  List.filled_by(
    @years.size + 1,
    passed => figures.average_score(state.session.run.town(policy, passed)),
  )
}

view Scores() {
  <section class="panel scores">
    <h3>"Average street score"</h3>
    <Chart label="Each town's average score, year by year" most={100}>
      for policy in Policy.all {
        values = scores(policy)
        (x, y) = (x_of(F64(@years.size)), y_of(values[@years.size], 100))
        <g class="town-{policy.name}">
          <polyline points={points_of(values, 100)}/>
          <circle cx={x} cy={y} r="3.5"/>
        </g>
      }
    </Chart>
    <ul>
      for policy in Policy.all {
        <li class="line town-{policy.name}">{words.town_name(policy)}</li>
      }
    </ul>
  </section>
}

// Both towns' spending is drawn to the same scale.
live most_spent = round_up(
  @years.map(year => max(year.upkeep.plan.spent, year.worst_first.plan.spent)).max() else 400_000,
  100_000,
)

view Spending(policy: Policy) {
  <section class="panel spending town-{policy.name}">
    <h3>"Where " <span>"{words.town_name(policy)}'s"</span> " money went"</h3>
    <Chart
      label="{words.town_name(policy)}'s spending, year by year"
      most={@most_spent}
      unit={:dollars}
    >
      if @years.is_empty() {
        <text x={x_of(15.0)} y={y_of(70, 100)}>"Nothing has been spent yet."</text>
      }
      for at, year in @years key at { <Stack year={year.of(policy)}/> }
    </Chart>
    <ul>
      for treatment in Treatment.all {
        total = @years.sum(year => figures.spent_on(year.of(policy), treatment))
        <li class="work-{treatment.name}">
          {treatment.label} " " <b>{words.rough_dollars(total)}</b>
        </li>
      }
    </ul>
  </section>
}

view Stack(year: TownYear) {
  live amounts = Treatment.all.map(treatment => figures.spent_on(year, treatment))

  for at, treatment in Treatment.all if @amounts[at] > 0 key at {
    (top, bottom) =
      (y_of(@amounts[..at + 1].sum(), @most_spent), y_of(@amounts[..at].sum(), @most_spent))
    <rect
      class="work-{treatment.name}"
      x={x_of(F64(year.given.year) - 0.9).to_fixed(1)}
      y={top.to_fixed(1)}
      width="7.2"
      height={(bottom - top).to_fixed(1)}
    />
  }
}
