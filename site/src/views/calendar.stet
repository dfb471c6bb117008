// The whole year at a glance: a picture of each month, and a chart of what each group shows.
import fields
import extra/data_table
import ../rules/month { Month }
import ../rules/sight { look }
import ../state/editing
import ../state/panels
import ../state/plan
import ../state/viewing
import ./pickers { SpotPicker, YearPicker }
import ./scene { Scene }

pub view Calendar() {
  <div class="calendar">
    <header>
      <h2>"Through the year"</h2>
      <SpotPicker/>
      <YearPicker/>
    </header>
    <div class="postcards">
      for month in Month.all { <Postcard month={month}/> }
    </div>
    <header>
      <h2>"Flowers in view"</h2>
      <p class="legend muted">
        <i class="seen"></i>
        "In view"
        <i class="hatched"></i>
        "Hidden"
        <i class="leafy"></i>
        "Not in flower"
      </p>
    </header>
    <BloomChart/>
  </div>
}

fn open_design(month: Month, group: Int?) {
  panels.show_screen(:design)
  viewing.show_month(month)
  editing.select(group)
}

view Postcard(month: Month) {
  live sightings = look(plan.shown, viewing.viewer, month, viewing.year)
  live display = viewing.displays[Int(month)]

  <button
    class="plain postcard"
    aria-label="Open {month.label}"
    on.click={open_design(month, none)}
  >
    <span class="picture"><Scene month={month} sightings={@sightings}/></span>
    <b>{month.label}</b>
    <small class.bare={@display.is_bare()}>
      if @display.is_bare() { "bare" } else { "{@display.seen} in view" }
    </small>
  </button>
}

data Row { group: Int, species: Int, name: Text }
Row is fields.Fields

// Groups are listed in the order that they come into flower.
fn rows() -> List<Row> {
  plan.shown.groups
    .map((group, it) => Row {
      group,
      species: it.species,
      name: plan.shown.species_for(it.species).name,
    })
    .sorted_by(
      row => (
        viewing.displays.find_where(it => it.showing(row.group) is not none) else 12,
        row.group,
      )
    )
}

view BloomChart() {
  live columns = [data_table.column("name", "Group", width: 180)] + Month.all.map(
    month => data_table.column(month.name, month.short(), sortable: false, has_data: false)
  )
  live table = data_table.table(rows(), row => "{row.group}", @columns, is_paged: false)

  <data_table.Table
    class="pin-first chart"
    table={@table}
    label="Flowers in view"
    empty="Nothing is planted yet."
    cards={false}
  >
    view cell(row, field) {
      if Month.from_name(field) is some(month) {
        <BloomCell row={row} month={month}/>
      } else {
        "{row.group}. {row.name}"
      }
    }
  </data_table.Table>
}

view BloomCell(row: Row, month: Month) {
  species = plan.shown.species.get(row.species) else return

  if viewing.displays[Int(month)].showing(row.group) is some(showing) {
    <button
      class="plain bloom"
      aria-label="{row.group}. {row.name} in {month.label}: {showing.seen} of {showing.total()} in view"
      on.click={open_design(month, row.group)}
    >
      <span class="bar hatched">
        <span
          style.width="{100 * showing.seen / showing.total()}%"
          style.background-color={species.color.petal}
        ></span>
      </span>
      <small class.bare={showing.is_mostly_hidden()}>
        if showing.behind.is_empty() {
          "{showing.seen}"
        } else {
          "{showing.seen} of {showing.total()}"
        }
      </small>
    </button>
  } else if not species.is_dormant(month) {
    <i class="leafy"></i>
  }
}
