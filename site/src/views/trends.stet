// Charts of how the two towns have fared, and of where their money went.
import ../rules/figures
import ../rules/plan { Policy }
import ../rules/town { Town, TownYear }
import ../rules/treatment { Treatment }
import ../state
import ../words
import ./chart { Chart, Unit, points_of, round_up, x_of, y_of }

live years = state.session.run.years[..state.session.shown].list()

pub view Trends() {
  <div class="trends">
    <Lines
      class="scores"
      title="Average street score"
      label="Each town's average score, year by year"
      lines={by_year(figures.average_score)}
    />
    <Lines
      class="rough"
      title="Rough driving"
      label="Each town's share of driving on poor or failed streets, year by year"
      lines={by_year(figures.rough_driving)}
      unit={:percent}
    />
    for policy in Policy.all { <Spending policy={policy}/> }
  </div>
}

// A figure of each town's, for every year so far.
fn by_year(figure: fn(Town) -> Int) -> List<List<Int>> {
  Policy.all.map(policy => {
    List.filled_by(@years.size + 1, passed => figure(state.session.run.town(policy, passed)))
  })
}

view Lines(title: Str, label: Str, lines: [List<Int>], unit: Unit = :count, ...section) {
  <section class="panel" ...>
    <h3>{title}</h3>
    <Chart label={label} most={100} unit={unit}>
      for policy in Policy.all {
        values = lines[Int(policy)]
        (x, y) = (x_of(F64(values.size - 1)), y_of(values[values.size - 1], 100))
        <g class="town-{policy.name}">
          <polyline points={points_of(values, 100)}/>
          <circle cx={x} cy={y} r="3.5"/>
        </g>
      }
    </Chart>
    <ul>
      for policy in Policy.all {
        <li class="line town-{policy.name}">{words.town_name(policy)}</li>
      }
    </ul>
  </section>
}

// Both towns' spending is drawn to the same scale.
live most_spent = round_up(
  @years.map(year => max(year.upkeep.plan.spent, year.worst_first.plan.spent)).max() else 400_000,
  100_000,
)

view Spending(policy: Policy) {
  <section class="panel spending town-{policy.name}">
    <h3>"Where " <span>"{words.town_name(policy)}'s"</span> " money went"</h3>
    <Chart
      label="{words.town_name(policy)}'s spending, year by year"
      most={@most_spent}
      unit={:dollars}
    >
      if @years.is_empty() {
        <text x={x_of(15.0)} y={y_of(70, 100)}>"Nothing has been spent yet."</text>
      }
      for at, year in @years key at { <Stack year={year.of(policy)}/> }
    </Chart>
    <ul>
      for treatment in Treatment.all {
        total = @years.sum(year => figures.spent_on(year.of(policy), treatment))
        <li class="work-{treatment.name}">
          {treatment.label} " " <b>{words.rough_dollars(total)}</b>
        </li>
      }
    </ul>
  </section>
}

view Stack(year: TownYear) {
  live amounts = Treatment.all.map(treatment => figures.spent_on(year, treatment))

  for at, treatment in Treatment.all if @amounts[at] > 0 key at {
    (top, bottom) =
      (y_of(@amounts[..at + 1].sum(), @most_spent), y_of(@amounts[..at].sum(), @most_spent))
    <rect
      class="work-{treatment.name}"
      x={x_of(F64(year.given.year) - 0.9).to_fixed(1)}
      y={top.to_fixed(1)}
      width="7.2"
      height={(bottom - top).to_fixed(1)}
    />
  }
}
