// The shopping list, beside a table in which to say what's already owned.
import browser
import fields
import icons { Icon }
import locale
import page
import viewport
import extra/data_table
import widgets/toasts
import ../rules/garden { Owned }
import ../rules/shopping { Need, needs_of, shopping_list }
import ../state/plan
import ../state/swapping
import ./portrait { Portrait }
import ./swap_form { SwapForm }

data Row {
  species: Int,
  name: Text,
  latin: Text,
  planted: Int,
  in_ground: Int,
  owned: Int,
  to_buy: Int,
}

Row is fields.Fields

fn rows_for(needs: [Need]) -> List<Row> {
  var rows = needs.map(need => {
    species = plan.shown.species_for(need.species)
    Row {
      species: need.species,
      name: species.name,
      latin: species.latin,
      planted: need.planted,
      in_ground: need.in_ground,
      owned: need.owned,
      to_buy: need.to_buy,
    }
  })

  locale.sort_by(edit rows, row => row.name)
  rows
}

// From a change to a Have until the focus leaves the table, its rows stay under the pointer.
pub view Shop() {
  // The figures that the table goes on being sorted by.
  var held_rows: List<Row> = []

  // In a narrow window the list is above the table, which it would move as lines come and go.
  var held_height: F64? = none

  fn set_owned(species: Int, count: Owned) {
    if @held_rows.is_empty() { @held_rows = rows_for(needs_of(plan.shown)) }
    if page.rect(".slip") is some(slip)
        and page.rect(".stock") is some(stock)
        and slip.y < stock.y {
      @held_height = slip.height
    }

    plan.change(garden => garden.set_owned(species, count))
  }

  // This waits for the focus to arrive elsewhere, since it's also lost on the way to another row's
  // field, or to another window.
  fn watch_focus(stock: HTMLElement) {
    document.on_focusin(_ => {
      if not stock.contains(document.active_element) { (@held_rows, @held_height) = ([], none) }
    })
  }

  <div class="shop">
    <section class="stock" tabindex="-1" on.mount={watch_focus(element)}>
      <h2>"What's in the plan"</h2>
      <p class="muted">
        "“Have” means all that you own, planted or not. Those come off the list, or the plants in the ground do if there are more of them."
      </p>
      <StockTable
        held_rows={@held_rows}
        on.own={set_owned(value.0, value.1)}
        on.sort={@held_rows = []}
      />
    </section>
    <Slip height={@held_height}/>
  </div>
}

view StockTable(held_rows: List<Row>, on.own: (Int, Owned), on.sort) {
  live rows = rows_for(needs_of(plan.shown))

  // A phone has room for all five columns only if they're narrow (shop.css).
  live is_narrow = viewport.width < 576
  live columns = [
    data_table.column("name", "Plant", width: if @is_narrow { 90 } else { none }),
    data_table.column("planted", "Needed", width: if @is_narrow { 68 } else { 96 }, numeric: true),
    data_table.column(
      "in_ground",
      "In the ground",
      width: if @is_narrow { 64 } else { 132 },
      numeric: true,
    ),
    data_table.column("owned", "Have", width: if @is_narrow { 60 } else { 84 }, numeric: true),
    data_table.column("to_buy", "Buy", width: if @is_narrow { 48 } else { 60 }, numeric: true),
  ]
  live table = data_table.table(
    @rows.map(row => held_rows.first_where(it => it.species == row.species) else row),
    row => "{row.species}",
    @columns,
    is_paged: false,
    on.query: on.sort(),
  )

  <data_table.Table
    table={@table}
    label="Plants in the plan"
    empty="Nothing is planted yet."
    cards={false}
  >
    view cell(sorted, field) {
      row = @rows.first_where(it => it.species == sorted.species) else return
      match field {
        "name" => <span class="plant">
          if plan.shown.species.get(row.species) is some(species) {
            <Portrait class="thumb" species={species}/>
          }
          {row.name}
        </span>
        "owned" => <input
          type="number"
          min="0"
          aria-label="{row.name} already owned"
          value={Owned.of(row.owned)}
          on.change={on.own((row.species, value else 0))}
        />
        else => "{@table.cell_text(row, field)}"
      }
    }
  </data_table.Table>
}

fn as_text(rows: [Row]) -> Text {
  rows
    .map(
      row => "{row.to_buy} × {row.name}"
        + if row.latin.is_empty() { "\n" } else { " ({row.latin})\n" }
    )
    .join("")
}

action copy_list(text: Text) {
  skip if running

  toasts.show(
    if await Clipboard.write(text) {
      "The list is copied."
    } else {
      "This browser wouldn't copy the list."
    }
  )
}

view Slip(height: F64?) {
  live rows = rows_for(shopping_list(plan.shown))
  live total = @rows.sum(row => row.to_buy)

  // The old line goes, so the focus moves to the new plant's, or to the heading if it has none.
  action swap(from: Int, to: Int) {
    restart if running

    swapping.swap(from, to)
    await next_draw()
    Window.focus(if @rows.any(row => row.species == to) { "swap-{to}" } else { "to-buy" })
  }

  <section class="slip" class.held={height is not none} style.--held-height="{height else 0.0}px">
    <h2 id="to-buy" tabindex="-1">"To buy: {@total.with_noun("plant", "plants")}"</h2>
    if plan.shown.bed.plants.is_empty() {
      <p class="muted">"Plants appear here as you put them in the bed."</p>
    } else if @rows.is_empty() {
      <p class="muted">"You already have every plant in the plan."</p>
    } else {
      <footer>
        <button class="small primary" on.click={copy_list(as_text(@rows))}>
          <Icon name={icons.clipboard_list}/>"Copy"
        </button>
        <button
          class="small"
          on.click={Files.download(File([as_text(@rows)], "shopping-list.txt"))}
        >
          <Icon name={icons.download}/>"Download"
        </button>
        <button class="small" on.click={Window.print()}><Icon name={icons.printer}/>"Print"</button>
      </footer>
      <ul>
        for row in @rows key row.species {
          <Line row={row} on.swap={swap(row.species, value)}/>
        }
      </ul>
    }
  </section>
}

view Line(row: Row, on.swap: Int) {
  var is_choosing = false

  <li>
    <div class="names">
      <span>"{row.to_buy} × {row.name}"</span> <i class="muted">{row.latin}</i>
    </div>
    <button
      id="swap-{row.species}"
      class="small"
      aria-label="Swap {row.name}"
      on.click={@is_choosing = true}
    >
      "Swap"
    </button>
    if @is_choosing {
      <SwapForm
        species={row.species}
        name={row.name}
        on.choose={
          @is_choosing = false
          on.swap(value)
        }
        on.close={@is_choosing = false}
      />
    }
  </li>
}
