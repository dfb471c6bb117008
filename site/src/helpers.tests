// Helpers for the page tests.
import json
import test_tabs { BrowserTab, css, open_blank_tab }
import ./rules/garden { Garden }

pub const storage_key = "flower-border"

pub fn open_with(garden: Garden) -> BrowserTab {
  tab = open_blank_tab()
  tab.store(:local, storage_key, json.encode(garden))
  tab.visit("/")
  tab
}

// Opens a plan, and goes to one of the screens or of the panels beside the view.
pub fn open_at(place: Str, garden: Garden) -> BrowserTab {
  tab = open_with(garden)
  tab.click(place)
  tab
}

pub fn saved_plan(tab: BrowserTab) -> Garden {
  json.decode<Garden>(tab.stored(:local, storage_key) else "") catch _ { panic("no plan is saved") }
}

pub fn tally(tab: BrowserTab) -> Text { tab.texts(css("#tally")).join("") }

pub fn plants_in_view(tab: BrowserTab, species: Str) -> Int {
  tab.count(css("#scene [data-species=\"{species}\"]"))
}

pub fn lines_to_buy(tab: BrowserTab) -> List<Text> { tab.texts(css(".slip li span")) }

// Goes to the planting plan, and reads a group's places from its key.
pub fn places_in_key(tab: BrowserTab, group: Int) -> List<Text> {
  tab.click("Planting plan")
  tab.texts(css(".key [data-group=\"{group}\"] .places span"))
}

pub fn enter(tab: BrowserTab, field: Str, text: Str) {
  tab.type(field, text)
  tab.press("enter")
}

pub fn own(tab: BrowserTab, name: Str, count: Str) { enter(tab, "{name} already owned", count) }

// Clicks one of the arrows at the end of a number field.
pub fn click_arrow(tab: BrowserTab, field: Str, is_up: Bool = true) {
  box = tab.bounding_box(field)
  tab.point_at(field, box.width - 18.0, box.height / 2.0 + if is_up { -4.0 } else { 4.0 })
  tab.pointer_down()
  tab.pointer_up()
}

// Where a place in the garden is drawn, in pixels from the plan's top left corner. This goes by the
// soil on the screen, so it shares no sums with the page. The soil has to be the saved outline's.
pub fn pixels_to(tab: BrowserTab, x: Int, y: Int) -> (F64, F64) {
  bounds = saved_plan(tab).bed.outline.bounds()
  (frame, soil) = (tab.bounding_box(css("#plan")), tab.bounding_box(css("#plan .soil")))
  across = F64(x - bounds.left) / F64(bounds.width())
  down = F64(y - bounds.top) / F64(bounds.depth())
  (soil.x - frame.x + across * soil.width, soil.y - frame.y + down * soil.height)
}

pub fn point_to(tab: BrowserTab, x: Int, y: Int) {
  (across, down) = pixels_to(tab, x, y)
  tab.point_at(css("#plan"), across, down)
}

pub fn drag_to(tab: BrowserTab, marker: Str, x: Int, y: Int) {
  tab.hover(marker)
  tab.pointer_down()
  point_to(tab, x, y)
  tab.pointer_up()
}
