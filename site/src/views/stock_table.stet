// The table of what the plan needs, in which to say what's already owned.
import fields { Fields }
import viewport
import extra/data_table { Column, Width }
import ../rules/garden { Owned }
import ../rules/shopping { Need }
import ../state/buying
import ../state/plan
import ./portrait { Portrait }
import ./table_hold { table_hold }

// A row shows its `need`, and is sorted by its `sort_key`. They only differ during a hold.
data Row { need: Need, sort_key: Need }

Row is Fields

fn figure_column(figure: Str, label: Str, width: Width) -> Column {
  data_table.column("sort_key.{figure}", label, width: width, numeric: true)
}

pub view StockTable(hold: table_hold) {
  live needs = buying.needs()
  live rows = @needs.map(need => Row { need, sort_key: hold.sort_key(need) })

  // A phone has room for all five columns only if they're narrow (stock_table.css).
  live is_narrow = viewport.width < 576
  live columns = [
    data_table.column("sort_key.name", "Plant", width: if @is_narrow { 90 } else { none }),
    figure_column("needed", "Needed", if @is_narrow { 68 } else { 96 }),
    figure_column("in_ground", "In the ground", if @is_narrow { 64 } else { 132 }),
    figure_column("owned", "Have", if @is_narrow { 60 } else { 84 }),
    figure_column("to_buy", "Buy", if @is_narrow { 48 } else { 60 }),
  ]
  live table = data_table.table(
    @rows,
    row => "{row.need.species}",
    @columns,
    is_paged: false,
    on.query: hold.let_sort(),
  )

  fn set_owned(species: Int, count: Owned) {
    hold.begin()
    plan.change(garden => garden.set_owned(species, count))
  }

  <data_table.Table
    table={@table}
    class="stock-table"
    label="Plants in the plan"
    empty="Nothing is planted yet."
    cards={false}
  >
    view cell(row, field) {
      need = row.need
      match field {
        "sort_key.name" => <span class="plant">
          if plan.shown.species.get(need.species) is some(species) {
            <Portrait class="thumb" species={species}/>
          }
          {need.name}
        </span>
        "sort_key.owned" => <input
          type="number"
          min="0"
          aria-label="{need.name} already owned"
          value={Owned.of(need.owned)}
          on.change={set_owned(need.species, value else 0)}
        />
        // The table only writes out its columns' fields, so the present figures go there.
        else => "{@table.cell_text(Row { need, sort_key: need }, field)}"
      }
    }
  </data_table.Table>
}
