// One street's file: how it has fared in each town, and why it's being treated or left to wait.
import icons { Icon }
import widgets/dialog { Dialog }
import ../map/atlas { blocks }
import ../rules/choices { Choices }
import ../rules/job { Job, job_for }
import ../rules/layout { StreetId }
import ../rules/plan { Policy, Reason }
import ../rules/street { Street }
import ../state
import ../words
import ./chart { Chart, points_of, x_of, y_of }
import ./close_up { CloseUp }

// A street's name in a table, which is how the keyboard opens its file.
pub view StreetLink(id: StreetId) {
  live name = blocks[id].name

  <button class="link" aria-label="Open {@name}" on.click={state.show_street(id)}>{@name}</button>
}

pub view StreetFile(id: StreetId) {
  layout = blocks[id].layout

  <Dialog class="street-file" aria-label={blocks[id].name} on.close={state.close_street()}>
    <header>
      <hgroup>
        <h2>{blocks[id].name}</h2>
        <p>
          "{layout.class.label}, with {layout.class.lanes} lanes of "
          "{(layout.lane_feet / layout.class.lanes).with_commas()} feet"
        </p>
      </hgroup>
      <button class="ghost icon" aria-label="Close" on.click={state.close_street()}>
        <Icon name={icons.x}/>
      </button>
    </header>
    <div class="sides">
      for policy in Policy.all { <Side id={id} policy={policy}/> }
    </div>
    <p class="muted">
      "The solid line is the street's true score, and the dotted one is its last inspection. "
      "Each dot is a piece of work."
    </p>
  </Dialog>
}

data Work { year: Int, job: Job }

view Side(id: StreetId, policy: Policy) {
  live history = List.filled_by(
    state.session.shown + 1,
    years => state.session.run.town(policy, years).streets[id],
  )
  live street = @history[state.session.shown]
  live choices = state.session.choices(policy)
  live works = state.session.run.years[..state.session.shown].filter_map(
    year => year.of(policy).plan.funded_job(id).map(job => Work { year: year.given().year, job })
  )

  <section class="side town-{policy.name}">
    <h3>
      "In {words.town_name(policy)} "
      <span class="score grade-{@street.pavement.grade().name}">
        "{@street.pavement.score()} {@street.pavement.grade().name}"
      </span>
    </h3>
    <CloseUp id={id} score={@street.pavement.score()}/>
    <History history={@history} works={@works}/>
    <dl>
      <dt>"Last inspection"</dt>
      <dd>{words.finding(@street.inspection)}</dd>
      <dt>"Work so far"</dt>
      <dd>{describe_work(@works)}</dd>
      <dt>"Wait"</dt>
      <dd>{words.wait(@street.wait, @choices)}</dd>
      if not state.session.is_at_end() {
        if job_for(id, @street) is some(job) {
          <dt>"Ranked by"</dt>
          <dd>{describe_rank(job, policy, @choices)}</dd>
        }
        <dt>"Coming year"</dt>
        <dd>{outlook(id, policy, @street)}</dd>
      }
    </dl>
  </section>
}

view History(history: [Street], works: [Work]) {
  <Chart label="The street's score, year by year" most={100}>
    <polyline
      class="believed"
      points={points_of(history.map(it => it.inspection.found.score()), 100)}
    />
    <polyline class="true" points={points_of(history.map(it => it.pavement.score()), 100)}/>
    for work in works key work.year {
      y = y_of(history[work.year].pavement.score(), 100)
      <circle class="work-{work.job.treatment.name}" cx={x_of(F64(work.year))} cy={y} r="4"/>
    }
  </Chart>
}

fn describe_work(works: [Work]) -> Text {
  if works.is_empty() { return "None" }
  events = works.map(it => "{it.job.treatment.name} in year {it.year}").join(", ")
  "{words.dollars(works.sum(it => it.job.cost()))}: {events}"
}

fn describe_rank(job: Job, policy: Policy, choices: Choices) -> Text {
  if policy == :worst_first { return "Its last inspection's score: {job.score}" }
  first = if choices.is_overdue(job.wait) { "Its wait, and then days" } else { "Days" }
  traffic = if choices.counts_traffic { " × traffic" } else { "" }
  "{first} per dollar{traffic}: {words.value(job, choices)}"
}

fn outlook(id: StreetId, policy: Policy, street: Street) -> Text {
  plan = state.session.proposal(policy)
  place = plan.place_of(id)
    else return "Nothing suits its last inspection. {words.why_no_work(street.inspection)}"
  price = words.price(plan.queue[place])
  match plan.status_at(place) {
    :granted => "{price} It's funded, by request."
    :paid_in_turn => "{price} It's funded."
    :sealed_with_whats_left => "{price} It's paid from what's left."
    :waits(reach, reason) =>
      "{price} It waits, since it's number {place + 1} in line and {describe_money(reach, reason)}"
  }
}

fn describe_money(reach: Int, reason: Reason) -> Text {
  runs_short = "the money runs short at number {reach + 1}."
  match reason {
    :always_saved => "the money covers {reach}."
    :saved_for_overdue => "{runs_short} {words.saving_for_overdue}"
    :too_little_left => "{runs_short} Too little is left by its turn."
    :not_a_seal => "{runs_short} What's left only pays for seals."
  }
}
