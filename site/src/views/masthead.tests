import json
import test_tabs { BrowserTab, css, open_blank_tab, open_tab }
import ../helpers { open_with, pink_behind_giant, plants_in_view, saved_plan, storage_key }
import ../rules/garden { Garden }
import ../rules/samples { pink }

with test_tabs

fn start_empty(tab: BrowserTab) {
  tab.click("New")
  tab.click("Empty bed")
}

test "starting again is saved, and can be undone and redone" {
  tab = open_with(pink_behind_giant())
  expect tab.is_disabled("Undo") and tab.is_disabled("Redo")
  start_empty(tab)
  expect tab.count(css("#scene .plant")) == 0
  tab.click("Undo")
  expect saved_plan(tab) == pink_behind_giant()
  tab.click("Redo")
  tab.reload()
  expect tab.count(css("#scene .plant")) == 0
}

test "an empty bed keeps one's own list of plants, and forgets how many are owned" {
  var garden = pink_behind_giant()
  garden.set_owned(pink, 2)
  tab = open_with(garden)
  start_empty(tab)
  expect saved_plan(tab).species == garden.species and saved_plan(tab).owned.is_empty()
}

test "a saved copy opens as the same plan" {
  tab = open_with(pink_behind_giant())
  tab.click("Save a copy")
  tab.add_file("plan.json", "application/json", tab.downloads()[0].body)
  start_empty(tab)
  tab.type(css("input[type=file]"), "plan.json")
  expect saved_plan(tab) == pink_behind_giant()
}

test "a file that isn't a plan changes nothing" {
  tab = open_with(pink_behind_giant())
  tab.add_file("notes.json", "application/json", `{"bed": 1}`.bytes)
  tab.type(css("input[type=file]"), "notes.json")
  expect tab.is_visible("That file isn't a plan from this page, so nothing has changed.")
  expect saved_plan(tab) == pink_behind_giant() and tab.is_disabled("Undo")
}

test "a file in which two species have one name isn't opened" {
  tab = open_with(pink_behind_giant())
  text = json.encode(pink_behind_giant()).replace(`"name":"Giant"`, `"name":"Pink"`)
  tab.add_file("plan.json", "application/json", text.bytes)
  tab.type(css("input[type=file]"), "plan.json")
  expect tab.is_visible("That file isn't a plan from this page, so nothing has changed.")
  expect saved_plan(tab) == pink_behind_giant()
}

test "two tabs show the same plan, and one can't undo the other's work" {
  first = open_with(pink_behind_giant())
  second = open_tab("/")
  start_empty(first)
  expect plants_in_view(second, "Pink") == 0
  second.click("New")
  second.click("Example border")
  expect plants_in_view(first, "Peony") == 1 and first.is_disabled("Undo")
}

test "a saved plan that can't be read is set aside, and the page says so" {
  tab = open_blank_tab()
  tab.store(:local, storage_key, "\{broken")
  tab.visit("/")
  expect tab.has_text(css("[role=alert]"), "couldn't be read")
  start_empty(tab)
  expect tab.stored(:local, "{storage_key}.unread") == "\{broken"
}

// An earlier version of the page could save an outline that crossed itself.
test "a saved plan that's refused can still be downloaded" {
  text = json.encode(pink_behind_giant())
    .replace(`{"x":400,"y":200},{"x":0,"y":200}`, `{"x":0,"y":200},{"x":400,"y":200}`)
  tab = open_blank_tab()
  tab.store(:local, storage_key, text)
  tab.visit("/")
  tab.click("Download it")
  expect tab.downloads()[0].text() == text
}

// The damage is to the syntax, a case, a range and a claim, and last of all is harmless.
test "whatever was saved is either opened or offered, even after more work and a reload" {
  set_time_limit(120s)
  (sound, damaged) = each(
    (`{"bed"`, `"bed"`),
    (`"mound"`, `"climber"`),
    (`"spread":40`, `"spread":4`),
    (`"group":2`, `"group":9`),
    (`"Giant"`, `"Géant"`),
  )
  is_reloaded = each(false, true)
  text = json.encode(pink_behind_giant()).replace(sound, damaged)
  tab = open_blank_tab()
  tab.store(:local, storage_key, text)
  tab.visit("/")
  start_empty(tab)
  if is_reloaded { tab.reload() }
  if json.try_decode<Garden>(text) is some(garden) {
    expect saved_plan(tab).species == garden.species and not tab.is_visible("Download it")
  } else {
    tab.click("Download it")
    expect tab.downloads()[0].text() == text
  }
}

test "a plan that's set aside is only discarded once that's confirmed, and the new one is kept" {
  tab = open_blank_tab()
  tab.store(:local, storage_key, "\{broken")
  tab.visit("/")
  start_empty(tab)
  tab.click("Discard it")
  tab.click("Cancel")
  expect tab.is_visible("Download it")
  tab.click("Discard it")
  tab.click("Discard")
  tab.reload()
  expect not tab.is_visible("Download it") and saved_plan(tab).groups.is_empty()
}

// The example, with a third spot.
fn open_changed_example() -> BrowserTab {
  tab = open_tab("/")
  tab.click("Spots")
  tab.click("Add a spot")
  tab
}

// How many groups, plants and spots there are.
fn sizes(garden: Garden) -> (Int, Int, Int) {
  (garden.groups.size, garden.bed.plants.size, garden.spots.size)
}

test "a plan outlasts Empty bed and a reload, unless the gardener agrees" {
  tab = open_changed_example()
  tab.click("New")
  tab.click("Empty bed")
  expect sizes(saved_plan(tab)) == (23, 91, 3)
  tab.click("Cancel")
  tab.reload()
  expect sizes(saved_plan(tab)) == (23, 91, 3) and tab.count(css("#scene .plant")) == 91
}
