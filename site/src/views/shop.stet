// The shopping list, beside a table in which to say what's already owned.
import browser
import fields
import icons { Icon }
import locale
import viewport
import extra/data_table
import widgets/toasts
import ../rules/garden { Owned }
import ../rules/shopping { Need, needs_of, shopping_list }
import ../state/plan
import ../state/swapping
import ./portrait { Portrait }
import ./swap_form { SwapForm }

data Row {
  species: Int,
  name: Text,
  latin: Text,
  planted: Int,
  in_ground: Int,
  owned: Int,
  to_buy: Int,
}

Row is fields.Fields

fn rows_for(needs: [Need]) -> List<Row> {
  var rows = needs.map(need => {
    species = plan.garden.species_for(need.species)
    Row {
      species: need.species,
      name: species.name,
      latin: species.latin,
      planted: need.planted,
      in_ground: need.in_ground,
      owned: need.owned,
      to_buy: need.to_buy,
    }
  })

  locale.sort_by(edit rows, row => row.name)
  rows
}

pub view Shop() {
  <div class="shop">
    <section class="stock">
      <h2>"What's in the plan"</h2>
      <p class="muted">
        "“Have” means all that you own, planted or not. Those come off the list, or the plants in the ground do if there are more of them."
      </p>
      <StockTable/>
    </section>
    <Slip/>
  </div>
}

view StockTable() {
  // A phone has room for all five columns only if they're narrow (shop.css).
  live is_narrow = viewport.width < 576
  live columns = [
    data_table.column("name", "Plant", width: if @is_narrow { 90 } else { none }),
    data_table.column("planted", "Needed", width: if @is_narrow { 68 } else { 96 }, numeric: true),
    data_table.column(
      "in_ground",
      "In the ground",
      width: if @is_narrow { 64 } else { 132 },
      numeric: true,
    ),
    data_table.column("owned", "Have", width: if @is_narrow { 60 } else { 84 }, numeric: true),
    data_table.column("to_buy", "Buy", width: if @is_narrow { 48 } else { 60 }, numeric: true),
  ]
  live table = data_table.table(
    rows_for(needs_of(plan.garden)),
    row => "{row.species}",
    @columns,
    is_paged: false,
  )

  <data_table.Table
    table={@table}
    label="Plants in the plan"
    empty="Nothing is planted yet."
    cards={false}
  >
    view cell(row, field) {
      match field {
        "name" => <span class="plant">
          if plan.garden.species.get(row.species) is some(species) {
            <Portrait class="thumb" species={species}/>
          }
          {row.name}
        </span>
        "owned" => <input
          type="number"
          min="0"
          aria-label="{row.name} already owned"
          value={Owned.of(row.owned)}
          on.change={plan.change(garden => garden.set_owned(row.species, value else 0))}
        />
        else => "{@table.cell_text(row, field)}"
      }
    }
  </data_table.Table>
}

fn as_text(rows: [Row]) -> Text {
  rows
    .map(
      row => "{row.to_buy} × {row.name}"
        + if row.latin.is_empty() { "\n" } else { " ({row.latin})\n" }
    )
    .join("")
}

action copy_list(text: Text) {
  skip if running

  toasts.show(
    if await Clipboard.write(text) {
      "The list is copied."
    } else {
      "This browser wouldn't copy the list."
    }
  )
}

view Slip() {
  live rows = rows_for(shopping_list(plan.garden))
  live total = @rows.sum(row => row.to_buy)

  // The old line goes, so the focus moves to the new plant's, or to the heading if it has none.
  action swap(from: Int, to: Int) {
    restart if running

    swapping.swap(from, to)
    await next_draw()
    Window.focus(if @rows.any(row => row.species == to) { "swap-{to}" } else { "to-buy" })
  }

  <section class="slip">
    <h2 id="to-buy" tabindex="-1">"To buy: {@total.with_noun("plant", "plants")}"</h2>
    if plan.garden.bed.plants.is_empty() {
      <p class="muted">"Plants appear here as you put them in the bed."</p>
    } else if @rows.is_empty() {
      <p class="muted">"You already have every plant in the plan."</p>
    } else {
      <footer>
        <button class="small primary" on.click={copy_list(as_text(@rows))}>
          <Icon name={icons.clipboard_list}/>"Copy"
        </button>
        <button
          class="small"
          on.click={Files.download(File([as_text(@rows)], "shopping-list.txt"))}
        >
          <Icon name={icons.download}/>"Download"
        </button>
        <button class="small" on.click={Window.print()}><Icon name={icons.printer}/>"Print"</button>
      </footer>
      <ul>
        for row in @rows key row.species {
          <Line row={row} on.swap={swap(row.species, value)}/>
        }
      </ul>
    }
  </section>
}

view Line(row: Row, on.swap: Int) {
  var is_choosing = false

  <li>
    <div class="names">
      <span>"{row.to_buy} × {row.name}"</span> <i class="muted">{row.latin}</i>
    </div>
    <button
      id="swap-{row.species}"
      class="small"
      aria-label="Swap {row.name}"
      on.click={@is_choosing = true}
    >
      "Swap"
    </button>
    if @is_choosing {
      <SwapForm
        species={row.species}
        name={row.name}
        on.choose={
          @is_choosing = false
          on.swap(value)
        }
        on.close={@is_choosing = false}
      />
    }
  </li>
}
