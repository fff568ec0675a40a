// Every street in a town, in the order that the coming year's plan would reach it.
import fields
import extra/data_table { DataTable, column }
import ../map/atlas { blocks }
import ../rules/layout { StreetId }
import ../rules/pavement { Score }
import ../rules/plan { Plan, Policy }
import ../rules/town { Town }
import ../state
import ../words
import ./street_file { StreetLink }

// A street that no treatment suits has no place in line, and none of a job's figures.
data Row {
  id: StreetId,
  name: Text,
  score: Score,
  place: Int? = none,
  treatment: Text = "",
  cost: Int? = none,
  years: F64? = none,
  value: Int? = none,
  status: Text = "Nothing suits",
}

Row is fields.Fields

pub view LineUp() {
  var policy = Policy.upkeep
  live town = state.session.town(@policy)
  live columns = [
    column("place", "Place", numeric: true),
    column("name", "Street"),
    column("score", "Last inspection"),
    column("treatment", "Treatment"),
    column("cost", "Cost", numeric: true),
    column("years", "Years added", numeric: true),
    column("value", "Days per dollar", numeric: true),
    column("status", "Status"),
  ]
  live table =
    data_table.table(rows_of(@town, state.session.proposal(@policy)), row => row.name, @columns)

  <p class="muted">
    "Each town works down its list until the next job costs more than it has left, and saves the "
    "rest. Days per dollar is how much longer one dollar keeps one foot of one lane going."
  </p>
  <DataTable table={@table} label="{words.town_name(@policy)}'s streets">
    view buttons() {
      <div class="segmented" role="group" aria-label="Town">
        for choice in Policy.all {
          <button aria-pressed={@policy == choice} on.click={@policy = choice}>
            "{words.town_name(choice)}'s list"
          </button>
        }
      </div>
    }
    view cell(row, field) {
      match field {
        "name" => <StreetLink id={row.id}/>
        "score" => "{words.finding(@town.streets[row.id].inspection)}"
        "cost" => "{row.cost.map(words.dollars) else ""}"
        "years" => "{row.years?.to_fixed(1) else ""}"
        "status" => <span class="badge" class.success={row.status is "Funded" | "Granted"}>
          {row.status}
        </span>
        else => "{@table.cell_text(row, field)}"
      }
    }
  </DataTable>
}

fn rows_of(town: Town, plan: Plan) -> List<Row> {
  var rows = List.filled_by(plan.queue.size, at => row_in_line(plan, at))
  for id, street in town.streets {
    if plan.queue.any(job => job.street == id) { continue }
    rows.push(Row { id, name: blocks[id].name, score: street.inspection.found.score() })
  }

  rows
}

fn row_in_line(plan: Plan, at: Int) -> Row {
  job = plan.queue[at]
  Row {
    id: job.street,
    name: blocks[job.street].name,
    score: job.score,
    place: at + 1,
    treatment: job.treatment.label,
    cost: job.cost(),
    years: job.years_bought(),
    value: job.days_per_dollar(),
    status: status(plan.granted.has(job.street), at < plan.funded_count),
  }
}

table status(is_granted: Bool, is_funded: Bool) -> Str {
  true  | true  => "Granted"
  false | true  => "Funded"
  _     | false => "Waits"
}
