import json
import test_tabs { BrowserTab, css, open_tab, role }
import ../helpers { lines_to_buy, open_at, places_in_key, plants_in_view, saved_plan, storage_key }
import ../rules/catalog { Stock }
import ../rules/example { example_garden }
import ../rules/group { Group }
import ../rules/samples { bed_with, bulb, giant, group_of, pink, with_in_ground }
import ../rules/species { Species }

with test_tabs

fn swap(tab: BrowserTab, from: Str, to: Str) {
  tab.click("Shopping list")
  tab.click("Swap {from}")
  tab.type("Swap for", to)
  tab.click(role(:button, "Swap"))
}

fn lines_of(tab: BrowserTab, names: [Str]) -> List<Text> {
  tab.click("Shopping list")
  lines_to_buy(tab).filter(line => names.any(name => line.ends_with(name)))
}

// A toast's text ends with its Dismiss button.
fn message(tab: BrowserTab) -> Text { tab.texts(css(".toast")).join("").replace(" ×", "") }

fn offered(tab: BrowserTab) -> List<Text> { tab.texts(css("dialog option:not([hidden])")) }

fn advice(tab: BrowserTab, kind: Str) -> List<Text> {
  tab.click("Design")
  tab.texts(css(".findings [data-kind=\"{kind}\"] h3"))
}

test "Stonecrop takes Lupine's places, and every screen follows, before a reload and after" {
  set_time_limit(120s)
  tab = open_tab("/")
  expect advice(tab, "hidden").any(it => it.starts_with("Masterwort (7)"))
  tab.click("Calendar")
  expect tab.has_text(css("main"), "Lupine")
  tab.click("Planting plan")
  others = tab.texts(css(`.key li:not([data-group="8"])`))
  swap(tab, "Lupine", "Stonecrop")
  expect message(tab) == "Swapped Lupine for Stonecrop in group 8."
  for _ in 0..2 {
    expect lines_of(tab, ["Lupine", "Stonecrop"]) == ["3 × Stonecrop"]
    expect tab.is_visible("To buy: 88 plants")
    expect places_in_key(tab, 8) == ["(240, 132)", "(290, 132)", "(341, 132)"]
    expect tab.is_visible("8. Stonecrop")
      and tab.texts(css(`.key li:not([data-group="8"])`)) == others
    expect not advice(tab, "hidden").any(it => it.starts_with("Masterwort (7)"))
    expect advice(tab, "bare") == ["No flowers to see in December"]
    expect (plants_in_view(tab, "Lupine"), plants_in_view(tab, "Stonecrop")) == (0, 3)
    tab.click("Calendar")
    expect tab.has_text(css("main"), "Stonecrop") and not tab.has_text(css("main"), "Lupine")
    tab.reload()
  }
}

test "groups of one plant share a line, and are swapped together in one step of Undo" {
  set_time_limit(120s)
  names = ["Lupine", "Catmint", "Winter heather"]
  tab = open_tab("/")
  swap(tab, "Lupine", "Catmint")
  catmint = saved_plan(tab)
  expect lines_of(tab, names) == ["6 × Catmint"] and catmint.groups.size == 23
  swap(tab, "Catmint", "Winter heather")
  heather = saved_plan(tab)
  expect message(tab).contains("Swapped Catmint for Winter heather in groups 8 and 21.")
  expect lines_of(tab, names) == ["6 × Winter heather"]
  expect places_in_key(tab, 8) == ["(240, 132)", "(290, 132)", "(341, 132)"]
  expect places_in_key(tab, 21) == ["(355, 212)", "(405, 212)", "(456, 212)"]
  expect advice(tab, "bare") == ["No flowers to see in November"]
  tab.click("Undo")
  expect lines_of(tab, names) == ["6 × Catmint"] and saved_plan(tab) == catmint
  tab.click("Undo")
  expect saved_plan(tab) == example_garden() and tab.is_disabled("Undo")
  tab.click("Redo")
  tab.click("Redo")
  expect saved_plan(tab) == heather
}

test "Have stays with the plant that's swapped out, and counts again when it's swapped back" {
  set_time_limit(120s)
  tab = open_tab("/")
  swap(tab, "Hellebore", "Brunnera")
  expect lines_of(tab, ["Hellebore", "Brunnera"]) == ["3 × Brunnera"]
  expect tab.is_visible("To buy: 90 plants")
  expect advice(tab, "bare") == ["No flowers to see in November to January"]
  swap(tab, "Brunnera", "Hellebore")
  expect lines_of(tab, ["Hellebore", "Brunnera"]) == ["1 × Hellebore"]
  expect tab.is_visible("To buy: 88 plants") and tab.value("Hellebore already owned") == "2"
}

test "the new plant's row counts both groups, and the old plant can still be added" {
  set_time_limit(120s)
  tab = open_tab("/")
  swap(tab, "Delphinium", "Hellebore")
  expect tab.texts(css(".stock tbody tr", showing: "Hellebore")) == ["Hellebore 6 0 4"]
  expect tab.value("Hellebore already owned") == "2"
  expect tab.count(css(".stock tbody tr", showing: "Delphinium")) == 0
  tab.click("Design")
  tab.click("Plants")
  expect tab.is_visible("Add Delphinium")
}

test "a group keeps its settings, and is spaced as usual when it's next changed" {
  set_time_limit(120s)
  tab = open_tab("/")
  expect not advice(tab, "crowded").is_empty()
  swap(tab, "Japanese anemone", "Phlox")
  expect places_in_key(tab, 3) == ["(340, 30)", "(390, 30)", "(439, 30)"]
  expect advice(tab, "crowded") == []
  tab.click("Group 3, Phlox")
  expect ["How many", "Spacing", "Shape"].map(it => tab.value(it)) == ["3", "close", "across"]
  expect tab.texts(css("#fit"))
    == ["They stand at least 49 cm apart. Moving or changing the group makes that 39."]
  tab.press_in("Group 3, Phlox", "up")
  expect tab.texts(css("#fit")) == ["Plant them 39 cm apart."]
  var usual = example_garden()
  usual.set_group(3, Group {
    ..group_of(3, Stock.phlox.number(), 340, 20),
    spacing: :close,
    drift: :across,
  })

  expect saved_plan(tab).bed.plants_of(3) == usual.bed.plants_of(3)
}

test "all the other plants are offered by name, and Escape or Cancel changes nothing" {
  set_time_limit(120s)
  tab = open_at("Shopping list", example_garden())
  tab.click("Swap Lupine")
  names = offered(tab)
  expect names.size == 36 and (names[0], names[35]) == ("Allium", "Yarrow")
  expect names == Stock.all.filter(it => it != :lupine).map(it => copy it.label).sorted()
  tab.type("Swap for", "Salvia")
  if each(true, false) { tab.press("escape") } else { tab.click("Cancel") }
  expect tab.count(css("dialog")) == 0 and tab.is_focused("Swap Lupine")
  expect saved_plan(tab) == example_garden() and tab.is_disabled("Undo") and message(tab) == ""
  tab.click("Swap Lupine")
  expect tab.is_disabled(role(:button, "Swap"))
}

test "a plant of one's own is offered in its place, however it's capitalized" {
  set_time_limit(120s)
  name = each("Bearded iris", "bearded iris")
  tab = open_tab("/")
  tab.click("Plants")
  tab.click("New plant")
  tab.type("Name", name)
  tab.type("Spread in cm", "40")
  tab.click("Save plant")
  tab.click("Shopping list")
  tab.click("Swap Lupine")
  expect offered(tab)[1..4] == ["Aster", "{name}", "Black-eyed Susan"]
}

test "a swap fits a phone, and isn't in the list that's copied, downloaded or printed" {
  set_time_limit(120s)
  tab = open_tab("/")
  tab.resize(360, 740)
  crocuses = places_in_key(tab, 23)
  tab.click("Shopping list")
  tab.click("Swap Crocus")
  box = tab.bounding_box(css("dialog"))
  expect 0.0 <= box.x and box.x + box.width <= 360.0
  tab.type("Swap for", "Snowdrop")
  expect not tab.overflows_horizontally(css("html, dialog"))
  tab.click(role(:button, "Swap"))
  expect not tab.overflows_horizontally(css("html"))
  tab.set_printing(true)
  expect tab.screen().contains("12 × Snowdrop") and not tab.screen().contains("Swap")
  tab.set_printing(false)
  expect tab.screen().contains("Swapped")
  tab.click("Copy")
  tab.click("Download")
  copied = tab.copied() else ""
  expect copied.lines().has("12 × Snowdrop (Galanthus nivalis)") and not copied.contains("Swap")
  expect tab.downloads()[0].text() == copied
  expect places_in_key(tab, 23) == crocuses and crocuses.size == 12
  expect (crocuses[0], crocuses[11]) == ("(288, 214)", "(273, 241)")
}

test "the longest names fit a phone" {
  var garden = bed_with([group_of(1, pink, 200, 100)])
  (first, second) = ("W".repeat(120), "M".repeat(120))
  garden.set_species(pink, Species {
    ..garden.species_for(pink),
    name: first,
    latin: "w".repeat(300),
  })

  garden.set_species(bulb, Species { ..garden.species_for(bulb), name: second })
  tab = open_at("Shopping list", garden)
  tab.resize(360, 740)
  tab.click("Swap {first}")
  tab.type("Swap for", second)
  expect not tab.overflows_horizontally(css("html, dialog, .slip"))
  tab.click(role(:button, "Swap"))
  expect not tab.overflows_horizontally(css("html, .toast"))
  expect tab.bounding_boxes(css(".toast")).all(box => box.x + box.width <= 360.0)
}

// The bulbs that are owned cover the swap, so they have no line to take the focus.
test "a swap is made and undone by keyboard alone, and the focus stays in the list and in sight" {
  (letter, focused) = each(("g", "Swap Giant"), ("b", css("#to-buy")))
  var garden = bed_with([group_of(1, pink, 200, 100)])
  garden.set_owned(bulb, 1)
  tab = open_at("Shopping list", garden)
  tab.resize(360, 740)
  tab.focus("Print")
  for key in ["tab", "enter", letter, "tab", "tab", "enter"] { tab.press(key) }
  expect not saved_plan(tab).uses_species(pink) and tab.is_focused(focused)
  expect 0.0 <= tab.bounding_box(focused).y < 740.0
  tab.press("ctrl+z")
  expect saved_plan(tab) == garden
}

test "the message says which groups stay because they're in the ground" {
  garden = with_in_ground(bed_with([60, 140, 220, 300].map(x => group_of(1, pink, x, 100))), [2])
  tab = open_at("Shopping list", garden)
  swap(tab, "Pink", "Bulb")
  expect message(tab)
    == "Swapped Pink for Bulb in groups 1, 3 and 4. Pink stays in group 2, since it's in the ground there."
  expect tab.texts(css(".stock tbody tr")) == ["Bulb 3 0 3", "Pink 1 1 0"]
}

test "the message says what else happened and why, and one Undo takes it all back" {
  set_time_limit(120s)
  (garden, from, to, said) = each(
    (
      bed_with([group_of(1, pink, 25, 100)]),
      "Pink",
      "Giant",
      "Swapped Pink for Giant in group 1. Giant is wider, and in the old places it would cross the bed's edge. So 1 plant in group 1 had to move: see the planting plan.",
    ),
    (
      example_garden(),
      "Lupine",
      "Mexican orange",
      "Swapped Lupine for Mexican orange in group 8. Mexican orange is wider, and in the old places it would share ground with a neighbor and be closer than its spacing. For lack of room, 2 plants in group 8 had to be left out.",
    ),
    (
      bed_with([group_of(1, giant, 200, 100), group_of(3, bulb, 200, 100)]),
      "Giant",
      "Pink",
      "Swapped Giant for Pink in group 1. There's now room for 3 plants in group 2 that didn't fit before.",
    ),
  )
  tab = open_at("Shopping list", garden)
  swap(tab, from, to)
  expect message(tab) == said
  tab.click("Undo")
  expect tab.stored(:local, storage_key) == json.encode(garden) and tab.is_disabled("Undo")
}

test "catmint is too wide for two of the salvias' places, and the row spreads out" {
  set_time_limit(120s)
  tab = open_tab("/")
  swap(tab, "Salvia", "Catmint")
  expect message(tab)
    == "Swapped Salvia for Catmint in group 19. Catmint is wider, and in the old places it would be closer than its spacing. So 2 plants in group 19 had to move: see the planting plan."
  expect places_in_key(tab, 19) == ["(220, 182)", "(270, 182)", "(321, 182)"]
}

test "with no other plant, there's nothing to confirm" {
  var garden = bed_with([group_of(1, pink, 200, 100)])
  garden.remove_species(giant)
  garden.remove_species(bulb)
  tab = open_at("Shopping list", garden)
  tab.click("Swap Pink")
  expect tab.has_text(css("dialog"), "There's no other plant yet.")
  expect tab.is_disabled(role(:button, "Swap"))
}

test "an open swap follows what another tab does to the plan" {
  tab = open_at("Shopping list", bed_with([group_of(1, pink, 200, 100)]))
  tab.click("Swap Pink")
  tab.type("Swap for", "Bulb")
  var garden = saved_plan(tab)
  garden.remove_species(bulb)
  tab.store(:local, storage_key, json.encode(garden))
  expect offered(tab) == ["Giant"] and tab.is_disabled(role(:button, "Swap"))
  expect tab.value("Swap for") == ""
  tab.store(:local, storage_key, json.encode(with_in_ground(garden, [1])))
  expect tab.count(css("dialog")) == 0
}
