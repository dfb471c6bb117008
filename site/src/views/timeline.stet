// The twelve months, each with a bar of the colors that can be seen, and the year.
import icons { Icon }
import ../rules/display { Display }
import ../rules/species { Color }
import ../state/plan
import ../state/viewing
import ./pickers { YearPicker }

pub view Timeline() {
  live fullest = viewing.displays.map(display => display.seen + display.hidden).max() else 0

  <div class="timeline">
    <button
      class="icon primary play"
      aria-label={if viewing.is_playing { "Pause" } else { "Play through the years" }}
      on.click={viewing.play_or_pause()}
    >
      if viewing.is_playing { <Icon name={icons.pause}/> } else { <Icon name={icons.play}/> }
    </button>
    <div class="months" role="group" aria-label="Month">
      for display in viewing.displays key display.month {
        <MonthBar display={display} fullest={@fullest}/>
      }
    </div>
    <YearPicker/>
  </div>
}

view MonthBar(display: Display, fullest: Int) {
  fn percent(flowers: Int) -> F64 { 100.0 * F64(flowers) / F64(max(fullest, 1)) }

  <button
    class="plain month"
    aria-label={display.month.label}
    aria-pressed={display.month == viewing.month}
    data-tip="{display.seen} in view, {display.hidden} hidden"
    on.click={viewing.show_month(display.month)}
  >
    <span class="bar">
      for color in Color.all {
        seen = seen_in_color(display, color)
        if seen > 0 {
          <span
            data-color={color.name}
            style.height="{percent(seen)}%"
            style.background-color={color.petal}
          ></span>
        }
      }
      if display.hidden > 0 {
        <span class="hatched" style.height="{percent(display.hidden)}%"></span>
      }
      if display.is_bare() { <em class="bare">"bare"</em> }
    </span>
    {display.month.short()}
  </button>
}

fn seen_in_color(display: Display, color: Color) -> Int {
  display.showings
    .filter(it => plan.shown.species.get(it.species)?.color == color)
    .sum(it => it.seen)
}
