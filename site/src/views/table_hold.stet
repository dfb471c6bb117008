// Holds the shopping table's rows under the pointer, from a change to a Have until the focus leaves
// the table. Two things would move them: being sorted by the new figures, and, in a narrow window,
// the list to buy changing its height above them. So a hold keeps both as they were.
import browser { document }
import page
import ../rules/shopping { Need }
import ../state/buying

data Held { figures: List<Need>? = none, list_height: F64? = none }

pub helper table_hold() {
  var held = Held {}

  pub live list_height = @held.list_height

  // The figures that a row is to be sorted by.
  pub fn sort_key(need: Need) -> Need {
    figures = @held.figures else return need
    figures.first_where(it => it.species == need.species) else need
  }

  // Call this just before each change to a Have. A hold that has begun keeps its first figures.
  pub fn begin() {
    @held = Held {
      figures: @held.figures else buying.needs(),
      list_height: height_of_list_above() else @held.list_height,
    }
  }

  // A heading sorts by the figures as they are now. The list keeps its height, so the heading stays
  // under the pointer.
  pub fn let_sort() { @held.figures = none }

  // Only the document hears the focus arrive elsewhere. The table's losing it isn't enough, since
  // that also happens on the way to another row's field, or to another window.
  pub fn end_on_leaving(table: HTMLElement) {
    document.on_focusin(_ => {
      if not table.contains(document.active_element) { @held = Held {} }
    })
  }
}

// It's none if the list is beside the table.
fn height_of_list_above() -> F64? {
  (list, table) = (try page.rect(".slip"), try page.rect(".stock"))
  if list.y < table.y { list.height } else { none }
}
