// Both towns' accounts, year by year and to the dollar.
import fields
import extra/data_table { column }
import ../rules/figures
import ../rules/plan { Policy }
import ../rules/run { Year }
import ../state
import ../words

data Row {
  year: Int,
  budget: Int,
  upkeep_spent: Int,
  upkeep_savings: Int,
  worst_first_spent: Int,
  worst_first_savings: Int,
}

Row is fields.Fields

fn row_of(year: Year) -> Row {
  Row {
    year: year.given().year,
    budget: year.given().budget,
    upkeep_spent: year.upkeep.plan.spent,
    upkeep_savings: year.upkeep.after.savings,
    worst_first_spent: year.worst_first.plan.spent,
    worst_first_savings: year.worst_first.after.savings,
  }
}

pub view Books() {
  live rows = state.session.run.years[..state.session.shown].map(row_of)
  live columns = [
    column("year", "In year"),
    column("budget", "Each town's budget", numeric: true),
    column("upkeep_spent", "Sealbury spent", numeric: true),
    column("upkeep_savings", "Sealbury's savings", numeric: true),
    column("worst_first_spent", "Worstead spent", numeric: true),
    column("worst_first_savings", "Worstead's savings", numeric: true),
  ]
  live table =
    data_table.table(@rows, row => "{row.year}", @columns, default_sort: "-year", is_paged: false)

  <p class="totals">
    "Each town has been given {words.dollars(@rows.sum(row => row.budget))}."
    for policy in Policy.all { " {totals(policy)}" }
  </p>
  <data_table.Table
    table={@table}
    label="The books"
    empty="The books open with the first year."
    style.max-height="32rem"
  >
    view cell(row, field) { {written(row, field)} }
  </data_table.Table>
}

fn written(row: Row, field: Str) -> Text {
  match field {
    "budget" => words.dollars(row.budget)
    "upkeep_spent" => words.dollars(row.upkeep_spent)
    "upkeep_savings" => words.dollars(row.upkeep_savings)
    "worst_first_spent" => words.dollars(row.worst_first_spent)
    "worst_first_savings" => words.dollars(row.worst_first_savings)
    else => "{row.year}"
  }
}

fn totals(policy: Policy) -> Text {
  spent = figures.standing(state.session.run, policy, state.session.shown).spent
  savings = state.session.town(policy).savings
  "{words.town_name(policy)} has spent {words.dollars(spent)} and saved {words.dollars(savings)}."
}
