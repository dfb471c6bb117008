import test_tabs { BrowserTab, css, open_blank_tab, open_tab }
import ../helpers { open_with, plants_in_view, saved_plan, storage_key }
import ../rules/example { example_garden }
import ../rules/garden { Spot }
import ../rules/samples { giant, pink, pink_behind_giant, pink_beside_giant }
import ../rules/species { Species }

with test_tabs

type Way = empty_bed | example | file

fn begin(tab: BrowserTab, way: Way) {
  if way == :file {
    tab.add_file("other.json", "application/json", json.encode(pink_beside_giant()).bytes)
    tab.type(css("input[type=file]"), "other.json")
  } else {
    tab.click("New")
    tab.click(if way == :example { "Example border" } else { "Empty bed" })
  }
}

fn start_empty(tab: BrowserTab) {
  begin(tab, :empty_bed)
  tab.click("Replace")
}

// The example, with a third spot.
fn open_changed_example() -> BrowserTab {
  tab = open_tab("/")
  tab.click("Spots")
  tab.click("Add a spot")
  tab
}

// How many groups, plants and spots there are.
fn sizes(garden: Garden) -> (Int, Int, Int) {
  (garden.groups.size, garden.bed.plants.size, garden.spots.size)
}

type Work = outline | species | group | spot | owned | tick

// The example, with one small change to one of its parts.
fn example_with(work: Work) -> Garden {
  var garden = example_garden()
  match work {
    :outline => garden.reshape(garden.bed.outline.resized(721, 260))
    :species => garden.set_species(1, Species { ..garden.species_for(1), latin: "Mine" })
    :group => garden.remove_group(23)
    :spot => garden.set_spot(1, Spot { ..garden.spots[1], eye: 171 })
    :owned => garden.set_owned(1, 7)
    :tick => garden.mark_in_ground(8, 0)
  }

  garden
}

test "starting again is saved, and can be undone and redone" {
  tab = open_with(pink_behind_giant())
  expect tab.is_disabled("Undo") and tab.is_disabled("Redo")
  start_empty(tab)
  expect tab.count(css("#scene .plant")) == 0
  tab.click("Undo")
  expect saved_plan(tab) == pink_behind_giant()
  tab.click("Redo")
  tab.reload()
  expect tab.count(css("#scene .plant")) == 0
}

test "an empty bed keeps one's own list of plants, and forgets how many are owned" {
  var garden = pink_behind_giant()
  garden.set_owned(pink, 2)
  tab = open_with(garden)
  start_empty(tab)
  expect saved_plan(tab).species == garden.species and saved_plan(tab).owned.is_empty()
}

test "a saved copy opens as the same plan" {
  tab = open_with(pink_behind_giant())
  tab.click("Save a copy")
  tab.add_file("plan.json", "application/json", tab.downloads()[0].body)
  start_empty(tab)
  tab.type(css("input[type=file]"), "plan.json")
  tab.click("Replace")
  expect saved_plan(tab) == pink_behind_giant()
}

test "a file that isn't a plan changes nothing" {
  tab = open_with(pink_behind_giant())
  tab.add_file("notes.json", "application/json", `{"bed": 1}`.bytes)
  tab.type(css("input[type=file]"), "notes.json")
  expect tab.is_visible("That file isn't a plan from this page, so nothing has changed.")
  expect saved_plan(tab) == pink_behind_giant() and tab.is_disabled("Undo")
}

test "a file in which two species have one name isn't opened" {
  tab = open_with(pink_behind_giant())
  text = json.encode(pink_behind_giant()).replace(`"name":"Giant"`, `"name":"Pink"`)
  tab.add_file("plan.json", "application/json", text.bytes)
  tab.type(css("input[type=file]"), "plan.json")
  expect tab.is_visible("That file isn't a plan from this page, so nothing has changed.")
  expect saved_plan(tab) == pink_behind_giant()
}

test "two tabs show the same plan, and one can't undo the other's work" {
  first = open_with(pink_behind_giant())
  second = open_tab("/")
  start_empty(first)
  expect plants_in_view(second, "Pink") == 0
  second.click("New")
  second.click("Example border")
  second.click("Replace")
  expect plants_in_view(first, "Peony") == 1 and first.is_disabled("Undo")
}

test "a saved plan that can't be read is set aside, and the page says so" {
  tab = open_blank_tab()
  tab.store(:local, storage_key, "\{broken")
  tab.visit("/")
  expect tab.has_text(css("[role=alert]"), "couldn't be read")
  begin(tab, :empty_bed)
  expect tab.stored(:local, "{storage_key}.unread") == "\{broken"
}

// An earlier version of the page could save an outline that crossed itself.
test "a saved plan that's refused can still be downloaded" {
  text = json.encode(pink_behind_giant())
    .replace(`{"x":400,"y":200},{"x":0,"y":200}`, `{"x":0,"y":200},{"x":400,"y":200}`)
  tab = open_blank_tab()
  tab.store(:local, storage_key, text)
  tab.visit("/")
  tab.click("Download it")
  expect tab.downloads()[0].text() == text
}

// The damage is to the syntax, a case, a range and a claim, and last of all is harmless.
test "whatever was saved is either opened or offered, even after more work and a reload" {
  set_time_limit(120s)
  (sound, damaged) = each(
    (`{"bed"`, `"bed"`),
    (`"mound"`, `"climber"`),
    (`"spread":40`, `"spread":4`),
    (`"group":2`, `"group":9`),
    (`"Giant"`, `"Géant"`),
  )
  is_reloaded = each(false, true)
  text = json.encode(pink_behind_giant()).replace(sound, damaged)
  tab = open_blank_tab()
  tab.store(:local, storage_key, text)
  tab.visit("/")
  begin(tab, :empty_bed)
  if json.try_decode<Garden>(text) is not none { tab.click("Replace") }
  if is_reloaded { tab.reload() }
  if json.try_decode<Garden>(text) is some(garden) {
    expect saved_plan(tab).species == garden.species and not tab.is_visible("Download it")
  } else {
    tab.click("Download it")
    expect tab.downloads()[0].text() == text
  }
}

test "a plan that's set aside is only discarded once that's confirmed, and the new one is kept" {
  tab = open_blank_tab()
  tab.store(:local, storage_key, "\{broken")
  tab.visit("/")
  begin(tab, :empty_bed)
  tab.click("Discard it")
  tab.click("Cancel")
  expect tab.is_visible("Download it")
  tab.click("Discard it")
  tab.click("Discard")
  tab.reload()
  expect not tab.is_visible("Download it") and saved_plan(tab).groups.is_empty()
}

test "a plan outlasts Empty bed and a reload, unless the gardener agrees" {
  tab = open_changed_example()
  tab.click("New")
  tab.click("Empty bed")
  expect sizes(saved_plan(tab)) == (23, 91, 3)
  tab.click("Cancel")
  tab.reload()
  expect sizes(saved_plan(tab)) == (23, 91, 3) and tab.count(css("#scene .plant")) == 91
}

test "no way of replacing a plan touches any kind of work before there's an answer" {
  set_time_limit(120s)
  garden = example_with(each(Work.outline, :species, :group, :spot, :owned, :tick))
  tab = open_with(garden)
  for way in Way.all {
    begin(tab, way)
    expect saved_plan(tab) == garden and tab.count(css("dialog")) == 1
    tab.reload()
    expect saved_plan(tab) == garden
  }
}

test "declining leaves the plan, the selection, Undo and Redo as they were" {
  set_time_limit(120s)
  tab = open_with(pink_behind_giant())
  tab.focus("Group 1, Pink")
  tab.press("left")
  moved_once = saved_plan(tab)
  tab.press("left")
  moved_twice = saved_plan(tab)
  tab.click("Undo")
  begin(tab, each(Way.empty_bed, :example, :file))
  if each(false, true) { tab.press("escape") } else { tab.click("Cancel") }
  expect saved_plan(tab) == moved_once and tab.is_visible("1. Pink")
  expect tab.count(css("dialog")) == 0 and tab.downloads().is_empty()
  tab.click("Redo")
  expect saved_plan(tab) == moved_twice
  tab.click("Undo")
  tab.click("Undo")
  expect saved_plan(tab) == pink_behind_giant() and tab.is_disabled("Undo")
}

test "the example is replaced with no question, even after a change that was undone" {
  set_time_limit(120s)
  (way, plants) = each((Way.empty_bed, 0), (Way.example, 91), (Way.file, 2))
  is_fresh = each(true, false)
  tab = if is_fresh { open_tab("/") } else { open_changed_example() }
  if not is_fresh {
    tab.click("Undo")
    tab.reload()
  }

  begin(tab, way)
  expect tab.count(css("dialog")) == 0 and tab.count(css("#scene .plant")) == plants
}

test "the question says whether one's own plants go, and one Undo takes back its Replace" {
  (way, plants) = each((Way.empty_bed, 0), (Way.example, 91), (Way.file, 2))
  tab = open_with(pink_behind_giant())
  begin(tab, way)
  expect tab.texts(css("dialog button")) == ["Save a copy first", "Replace", "Cancel"]
  expect tab.has_text(css("dialog"), "your own plants will go too") == (way != :empty_bed)
  tab.click("Replace")
  expect saved_plan(tab) != pink_behind_giant() and saved_plan(tab).bed.plants.size == plants
  expect tab.downloads().is_empty()
  tab.click("Undo")
  expect saved_plan(tab) == pink_behind_giant() and tab.is_disabled("Undo")
}

test "a copy can be saved first, and a file that isn't a plan is refused with no question" {
  tab = open_changed_example()
  mine = saved_plan(tab)
  begin(tab, :empty_bed)
  tab.click("Save a copy first")
  expect sizes(saved_plan(tab)) == (0, 0, 1) and sizes(mine) == (23, 91, 3)
  expect tab.downloads().map(file => json.try_decode<Garden>(file.text())) == [some(mine)]
  tab.click("Undo")
  tab.add_file("hello.json", "application/json", "hello".bytes)
  tab.type(css("input[type=file]"), "hello.json")
  expect tab.is_visible("That file isn't a plan from this page, so nothing has changed.")
  expect saved_plan(tab) == mine and tab.count(css("dialog")) == 0
}

test "the copy and the empty bed have what another tab did while the question was open" {
  first = open_with(pink_behind_giant())
  second = open_tab("/")
  begin(first, :empty_bed)
  second.click("Plants")
  second.click("Edit Bulb")
  second.click("Delete plant")
  latest = saved_plan(second)
  first.click("Save a copy first")
  expect json.try_decode<Garden>(first.downloads()[0].text()) == latest
  expect saved_plan(first).species.keys() == [pink, giant] and saved_plan(first).groups.is_empty()
}

test "no key changes the plan behind the question, and a file can be chosen again after Cancel" {
  tab = open_with(pink_behind_giant())
  tab.click("Group 1, Pink")
  begin(tab, :file)
  tab.press("delete")
  tab.press("enter")
  expect saved_plan(tab) == pink_behind_giant() and tab.count(css("dialog")) == 0
  begin(tab, :file)
  tab.click("Replace")
  expect saved_plan(tab) == pink_beside_giant()
}
