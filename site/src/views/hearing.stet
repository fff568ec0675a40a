// The budget hearing for the coming year, where the director sets the funding and sees what it
// buys.
import ../rules/plan { Policy }
import ../rules/run { budget_step, most_budget }
import ../state
import ../words
import ./petitions { Petitions }
import ./priorities { Priorities }
import ./slider { Slider }
import ./timed_button { TimedButton }

pub view Hearing() {
  live year = state.session.shown + 1

  <aside class="panel hearing" aria-label="Budget hearing">
    <header>
      <h2>"Year {@year} budget hearing"</h2>
      <p>"You are Sealbury's public works director."</p>
    </header>
    <Funding/>
    for policy in Policy.all { <Proposal policy={policy}/> }
    <Petitions/>
    <footer>
      if state.session.would_replace_years() {
        <p class="alert warning">
          "You've changed a year that was already played. Running it replaces the run from year "
          "{@year} on."
        </p>
        <button on.click={state.discard_changes()}>"Keep the year as it was played"</button>
      }
      <TimedButton class="primary" on.press={state.adopt(value)}>
        "Adopt the plan for year {@year}"
      </TimedButton>
    </footer>
  </aside>
}

view Funding() {
  live budget = state.session.decision().budget
  live change = @budget - state.session.standing_budget()

  <div class="funding">
    <label for="budget">"Yearly budget"</label>
    <strong>{words.dollars(@budget)}</strong>
    <Slider
      id="budget"
      aria-valuetext={words.dollars(@budget)}
      current={@budget}
      most={most_budget}
      step={budget_step}
      thumb_width={16.0}
      on.touch={state.pause()}
      on.choose={state.set_budget(value)}
    />
    <small>
      if @change < 0 { "A cut of {words.dollars(-@change)}. " }
      if @change > 0 { "A raise of {words.dollars(@change)}. " }
      "Each town gets this much."
    </small>
  </div>
}

// The bar is the money that the town has, and each slice of it is one job.
view Proposal(policy: Policy) {
  live plan = state.session.proposal(policy)
  live savings = state.session.town(policy).savings

  <section class="proposal town-{policy.name}" aria-label="{words.town_name(policy)}'s plan">
    <h3>{words.town_name(policy)}</h3>
    <p class="work">{words.work(@plan.funded())}</p>
    <div class="money" aria-hidden="true">
      for job in @plan.funded() key job.street {
        <span class="work-{job.treatment.name}" style.flex-grow={job.cost()}></span>
      }
      <span style.flex-grow={@plan.left_over()}></span>
    </div>
    <p class="sums">
      "Spends {words.dollars(@plan.spent)} of {words.dollars(@plan.available)}"
      if @savings > 0 { " (including {words.dollars(@savings)} saved)" }
      " and buys " <strong>"{@plan.mile_years().to_fixed(1)} mile-years"</strong> " of road life."
    </p>
    if policy == :upkeep { <Priorities/> }
    if @plan.choices.promise is not none {
      (overdue, paid_for) = @plan.count_overdue()
      <p class="overdue">
        {describe_overdue(overdue, paid_for)}
        if @plan.choices.seals_with_whats_left and @plan.is_saving_for_overdue() {
          " {words.saving_for_overdue}"
        }
      </p>
    }
  </section>
}

fn describe_overdue(overdue: Int, paid_for: Int) -> Text {
  if overdue == 0 { return "No street is overdue." }
  paid = if paid_for == 0 { "none" } else { "{paid_for}" }
  "{overdue.with_noun("street is", "streets are")} overdue, and the plan pays for {paid}."
}

expect describe_overdue(1, 1) == "1 street is overdue, and the plan pays for 1."
