// Every street in a town, in the order that the coming year's plan would reach it.
import fields
import extra/data_table { DataTable, column }
import ../map/atlas { blocks }
import ../rules/choices { Choices }
import ../rules/layout { StreetId }
import ../rules/pavement { Score }
import ../rules/plan { Plan, Policy, Status }
import ../rules/town { Town }
import ../state
import ../words
import ./street_file { StreetLink }

// A street that no treatment suits has no place in line, and none of a job's figures. A column
// sorts by its number, and the search also needs the text that it's shown as.
data Row {
  id: StreetId,
  name: Text,
  score: Score,
  score_text: Text,
  wait: Int,
  wait_text: Text,
  is_overdue: Bool,
  place: Int? = none,
  treatment: Text = "",
  cost: Int? = none,
  cost_text: Text = "",
  years: F64? = none,
  years_text: Text = "",
  value: Int? = none,
  value_text: Text = "",
  status: Text = "Nothing suits",
  is_funded: Bool = false,
}

Row is fields.Fields

pub view LineUp() {
  var policy = Policy.upkeep
  live town = state.session.town(@policy)
  live plan = state.session.proposal(@policy)
  live value_label = if @plan.choices.counts_traffic {
    "Days per dollar × traffic"
  } else {
    "Days per dollar"
  }

  live columns = [
    column("place", "Place", numeric: true),
    column("name", "Street"),
    column("score", "Last inspection", also_shows: ["score_text"]),
    column("wait", "Wait", numeric: true, also_shows: ["wait_text"]),
    column("treatment", "Treatment"),
    column("cost", "Cost", numeric: true, also_shows: ["cost_text"]),
    column("years", "Years added", numeric: true, also_shows: ["years_text"]),
    column("value", @value_label, numeric: true, also_shows: ["value_text"]),
    column("status", "Status"),
  ]
  live table = data_table.table(rows_of(@town, @plan), row => row.name, @columns)

  <Introduction/>
  <DataTable class="line-up" table={@table} label="{words.town_name(@policy)}'s streets">
    view buttons() {
      <div class="segmented" role="group" aria-label="Town">
        for choice in Policy.all {
          <button aria-pressed={@policy == choice} on.click={@policy = choice}>
            "{words.town_name(choice)}'s list"
          </button>
        }
      </div>
    }
    view cell(row, field) {
      match field {
        "name" => <StreetLink id={row.id}/>
        "score" => "{row.score_text}"
        "wait" => <span class.badge={row.is_overdue} class.warning={row.is_overdue}>
          {row.wait_text}
        </span>
        "cost" => "{row.cost_text}"
        "years" => "{row.years_text}"
        "value" => "{row.value_text}"
        "status" => <span class="badge" class.success={row.is_funded}>{row.status}</span>
        else => "{@table.cell_text(row, field)}"
      }
    }
  </DataTable>
}

// This speaks of both towns, so it follows Sealbury's choices whichever list is shown.
view Introduction() {
  live choices = state.session.choices(:upkeep)

  <p class="muted">
    "{how_towns_spend(@choices)} "
    "Worstead ranks by the last inspection's score, and Sealbury by days per dollar, which "
    "is how much longer one dollar keeps one foot of one lane going. "
    "A wait is the years that a street has been on file as poor or failed since its last work."
    if @choices.counts_traffic { " {words.traffic_rule}" }
    if @choices.promise is some(promise) { " {words.promise_rule(promise)}" }
  </p>
}

fn how_towns_spend(choices: Choices) -> Text {
  rule = "works down its list until the next job costs more than it has left, and saves the rest."
  if not choices.seals_with_whats_left { return "Each town {rule}" }
  "Worstead {rule} {words.sealing_rule(choices)}"
}

fn rows_of(town: Town, plan: Plan) -> List<Row> {
  var rows = List.filled_by(plan.queue.size, at => row_in_line(town, plan, at))
  for id in 0..town.streets.size {
    if not plan.queue.any(job => job.street == id) { rows.push(street_row(town, id, plan.choices)) }
  }

  rows
}

fn street_row(town: Town, id: StreetId, choices: Choices) -> Row {
  inspection = town.streets[id].inspection
  wait = town.streets[id].wait
  Row {
    id,
    name: blocks[id].name,
    score: inspection.found.score(),
    score_text: words.finding(inspection),
    wait,
    wait_text: words.wait(wait, choices),
    is_overdue: choices.is_overdue(wait),
  }
}

fn row_in_line(town: Town, plan: Plan, at: Int) -> Row {
  job = plan.queue[at]
  status = plan.status_at(at)
  Row {
    ..street_row(town, job.street, plan.choices),
    place: at + 1,
    treatment: job.treatment.label,
    cost: job.cost(),
    cost_text: words.dollars(job.cost()),
    years: job.years_bought(),
    years_text: job.years_bought().to_fixed(1),
    value: plan.choices.value_of(job),
    value_text: words.value(job, plan.choices),
    status: label_of(status),
    is_funded: status is not :waits(_, _),
  }
}

fn label_of(status: Status) -> Str {
  match status {
    :granted => "Granted"
    :paid_in_turn | :sealed_with_whats_left => "Funded"
    :waits(_, _) => "Waits"
  }
}
