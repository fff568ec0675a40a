// A few of the final report's figures, in two columns that are set side by side.
import fields
import extra/data_table { column }

pub data Pair { name: Text, first: Text, second: Text }

pub Pair is fields.Fields

pub view Comparison(title: Str, heads: (Str, Str), pairs: List<Pair>, ...div) {
  live columns = [
    column("name", title, sortable: false),
    column("first", heads.0, sortable: false, numeric: true),
    column("second", heads.1, sortable: false, numeric: true),
  ]
  live table = data_table.table(pairs, pair => pair.name, @columns)

  <div class="comparison" ...><data_table.Table table={@table} label={title} cards={false}/></div>
}
