// The report that takes the hearing's place after the last year.
import ../map/atlas { blocks }
import ../rules/figures { Standing, average_score_of, standing }
import ../rules/hindsight
import ../rules/layout { Class }
import ../rules/plan { Policy }
import ../rules/run { Run, last_year }
import ../state
import ../words
import ./chart { Unit }
import ./comparison { Comparison, Pair }

pub view Verdict() {
  live ours = standing(state.session.run, :upkeep, state.session.shown)
  live theirs = standing(state.session.run, :worst_first, state.session.shown)
  live given = state.session.run.years.sum(year => year.decision.budget)

  <aside class="panel verdict" aria-label="Final report">
    <header>
      <p>"After thirty years, and {words.dollars(@given)} each"</p>
      <h2>{headline(@ours.score - @theirs.score)}</h2>
    </header>
    <Bars title="Average score" values={[@ours.score, @theirs.score]}/>
    <Bars title="Potholes" values={[@ours.potholes, @theirs.potholes]}/>
    <Bars
      title="Repair backlog left behind"
      values={[@ours.backlog, @theirs.backlog]}
      unit={:dollars}
    />
    <Bars
      title="Rough driving"
      values={[@ours.rough_driving, @theirs.rough_driving]}
      unit={:percent}
    />
    <Comparison
      class="kinds"
      title="Average score by kind"
      heads={(words.town_name(:upkeep), words.town_name(:worst_first))}
      pairs={Class.all.map(class => scores_of(class))}
    />
    if hindsight.has_any_choice(state.session.run) {
      <Comparison
        class="choices"
        title="Sealbury, on the same budgets"
        heads={("As you ran it", "All choices off, no grants")}
        pairs={cost_of_choices(state.session.run)}
      />
    }
    <ul>
      if @ours.score > @theirs.score { <li>{catching_up(@ours, @given)}</li> }
      <li>{grants(@ours)}</li>
      if hindsight.most_bad_years(state.session.run) is some(worst) {
        <li>
          "Somebody always waits. In Sealbury, "
          <button class="link" on.click={state.show_street(worst.street)}>
            {blocks[worst.street].name}
          </button>
          " was poor or failed for {worst.years} of the {last_year} years."
        </li>
      }
    </ul>
    <button class="primary" on.click={state.pause_and_move(0)}>
      "Go back, and decide differently"
    </button>
  </aside>
}

// `values` has a figure for each town.
view Bars(title: Str, values: [Int], unit: Unit = :count) {
  live most = max(values.max() else 0, 1)

  <section>
    <h3>{title}</h3>
    for policy in Policy.all {
      amount = values[Int(policy)]
      <p class="bar town-{policy.name}">
        {words.town_name(policy)}
        <span><span style.width="{100 * amount / @most}%"></span></span>
        <b>{unit.write(amount)}</b>
      </p>
    }
  </section>
}

fn scores_of(class: Class) -> Pair {
  scores = Policy.all.map(policy => average_score_of(state.session.town(policy), class))
  Pair { name: "{class.label}s", first: "{scores[0]}", second: "{scores[1]}" }
}

fn cost_of_choices(run: Run) -> List<Pair> {
  (chosen, plain) = (results_of(run), results_of(hindsight.with_budgets_alone(run)))
  [
    Pair { name: "Average score", first: chosen.score, second: plain.score },
    Pair { name: "Rough driving", first: chosen.rough_driving, second: plain.rough_driving },
    Pair {
      name: "Most years that a street was poor or failed",
      first: chosen.most_bad_years,
      second: plain.most_bad_years,
    },
  ]
}

// How Sealbury ended a run, as the report writes it.
data Results { score: Text, rough_driving: Text, most_bad_years: Text }

fn results_of(run: Run) -> Results {
  ours = standing(run, :upkeep, run.years.size)
  Results {
    score: "{ours.score}",
    rough_driving: "{ours.rough_driving}%",
    most_bad_years: "{hindsight.most_bad_years(run)?.years else 0}",
  }
}

fn headline(lead: Int) -> Text {
  if lead == 0 { return "The towns end level" }
  leader = words.town_name(if lead > 0 { :upkeep } else { :worst_first })
  "{leader} ends {lead.abs().with_noun("point", "points")} ahead"
}

expect [36, 0, -1].map(headline)
  == ["Sealbury ends 36 points ahead", "The towns end level", "Worstead ends 1 point ahead"]

fn catching_up(ours: Standing, given: Int) -> Text {
  budget = hindsight.budget_to_match(state.session.run, ours.score)
    else return "Worstead couldn't have matched that score on any steady budget that's on offer."
  "To match that score, Worstead would have needed about {words.dollars(budget)} a year. "
    + "You averaged {words.dollars(given / last_year)}."
}

fn grants(ours: Standing) -> Text {
  count = hindsight.count_grants(state.session.run)
  if count == 0 { return "No request jumped the line." }
  other = standing(hindsight.without_grants(state.session.run), :upkeep, state.session.shown)
  "You granted {count.with_noun("request", "requests")}. With none, Sealbury would have scored "
    + "{other.score} and had {other.potholes.with_commas()} potholes, against your {ours.score} "
    + "and {ours.potholes.with_commas()}."
}
