import test_tabs { BrowserTab, css }
import ../helpers { open_at, open_with, saved_plan, tally }
import ../rules/example { example_garden }
import ../rules/outline { Point }
import ../rules/samples { empty_bed, giant, pink, pink_behind_giant, with_in_ground }

with test_tabs

fn open_new_form() -> BrowserTab {
  tab = open_at("Plants", empty_bed())
  tab.click("New plant")
  tab
}

fn refusal(tab: BrowserTab) -> Text {
  tab.click("Save plant")
  tab.texts(css("dialog .alert")).join("")
}

fn open_form(is_new: Bool) -> BrowserTab {
  if is_new { return open_new_form() }
  tab = open_at("Plants", empty_bed())
  tab.click("Edit Bulb")
  tab
}

test "a plant of one's own is saved as it was described, and can be planted" {
  tab = open_new_form()
  tab.type("Name", " Winter iris ")
  tab.type("Form", "Cups on short stems")
  tab.type("Flowers", "Blue")
  tab.type("Spread in cm", "28")
  tab.type("Height in January", "30")
  tab.click("Flowers in January")
  tab.click("Flowers in July")
  tab.click("Save plant")
  expect saved_plan(tab).species.get(4) == Species {
    name: "Winter iris",
    form: :cup,
    color: :blue,
    spread: 28,
    years_to_mature: 2,
    heights: [30, 0, 10, 25, 45, 60, 70, 70, 60, 40, 0, 0],
    flowering: [:january, :august],
  }

  expect tab.texts(css(".nursery b")) == ["Winter iris"]
  tab.click("Add Winter iris")
  expect saved_plan(tab).bed.plants.size == 7
}

test "a form that's half filled says what it needs, and saves nothing" {
  tab = open_new_form()
  expect refusal(tab) == "Give the plant a short name."
  tab.type("Name", "PINK")
  expect refusal(tab) == "There's already a plant with that name."
  tab.type("Name", "Iris")
  tab.click("Flowers in December")
  expect refusal(tab) == "It can't flower in December unless it has a height then."
  tab.type("Spread in cm", "")
  expect refusal(tab) == "Give the plant's spread."
  tab.click("Cancel")
  expect saved_plan(tab) == empty_bed()
  tab.click("New plant")
  expect tab.value("Name") == ""
}

test "a height that isn't a number stops the form" {
  tab = open_new_form()
  tab.type("Name", "Iris")
  tab.type("Height in May", each("tall", "401", "-1"))
  tab.click("Save plant")
  expect tab.is_visible("A plant of your own") and saved_plan(tab) == empty_bed()
}

test "changing a plant's heights changes what it hides" {
  tab = open_with(pink_behind_giant())
  tab.click("Group 2, Giant")
  tab.click("Details")
  expect not tab.is_visible("Delete plant")
  tab.type("Height in June", "0")
  tab.click("Save plant")
  expect tally(tab) == "13 flowers in view"
}

test "a plant that isn't in the bed can be deleted" {
  tab = open_at("Plants", pink_behind_giant())
  tab.click("Edit Bulb")
  tab.click("Delete plant")
  expect saved_plan(tab).species.keys() == [pink, giant]
}

test "Escape asks before it throws away a name, and Cancel doesn't" {
  tab = open_new_form()
  tab.type("Name", "Sea holly")
  tab.press("escape")
  expect tab.is_visible("A plant of your own")
  tab.click("Keep editing")
  expect tab.value("Name") == "Sea holly"
  tab.click("Cancel")
  expect tab.count(css("dialog")) == 0 and saved_plan(tab) == empty_bed()
  tab.click("New plant")
  tab.press("escape")
  expect tab.count(css("dialog")) == 0
}

// What isn't a number counts as an entry too, though it couldn't be saved.
test "a change to any field outlasts Escape, until it's discarded" {
  set_time_limit(120s)
  is_new = each(true, false)
  tab = open_form(is_new)
  (field, typed) = each(
    ("Name", " "),
    ("Botanical name", "Eryngium"),
    ("Form", "Spires"),
    ("Flowers", "Blue"),
    ("Leaves", "Silver"),
    ("Spread in cm", ""),
    ("Years to full size", "99"),
    ("Height in May", "tall"),
    ("Stays green in winter", ""),
    ("Flowers in May", ""),
  )
  is_checkbox = tab.attribute(field, "type") == "checkbox"
  if is_checkbox { tab.click(field) } else { tab.type(field, typed) }
  before = tab.screen()
  tab.press("escape")
  tab.click("Keep editing")
  expect tab.screen() == before
  tab.press("escape")
  tab.click("Discard")
  expect tab.count(css("dialog")) == 0 and saved_plan(tab) == empty_bed()
  expect tab.is_focused(if is_new { "New plant" } else { "Edit Bulb" })
}

// A browser lets a page refuse only one Escape in a row, and then closes the dialog itself.
test "however often Escape is pressed, the form keeps its entries" {
  tab = open_new_form()
  tab.type("Name", "Sea holly")
  tab.type("Height in May", "tall")
  for _ in 0..4 {
    tab.press("escape")
    expect tab.is_visible("Keep editing")
    tab.press("escape")
    expect not tab.is_visible("Keep editing")
  }

  expect (tab.value("Name"), tab.value("Height in May")) == ("Sea holly", "tall")
  tab.type("Height in May", "45")
  tab.click("Save plant")
  expect saved_plan(tab).species.get(4)?.name == "Sea holly"
}

test "a form that's as it was opened closes at once" {
  tab = open_form(each(true, false))
  if each(false, true) {
    tab.click("Flowers in May")
    tab.click("Flowers in May")
  }

  tab.press("escape")
  expect tab.count(css("dialog")) == 0
}

test "a spread that a rose in the ground has no room for is refused, and the entries are kept" {
  garden = with_in_ground(example_garden(), [1])
  tab = open_with(garden)
  tab.click("Group 1, Shrub rose")
  tab.click("Details")
  tab.type("Botanical name", "Rosa rugosa")
  tab.type("Spread in cm", "220")
  expect refusal(tab)
    == "There's no room for that spread round what's in the ground: Shrub rose (1). Choose a smaller one, or untick “In the ground” first."
  expect (tab.value("Spread in cm"), tab.value("Botanical name")) == ("220", "Rosa rugosa")
  expect saved_plan(tab) == garden
  tab.type("Spread in cm", "120")
  expect refusal(tab) == "" and tab.count(css("dialog")) == 0
  expect saved_plan(tab).bed.plants_of(1).map(plant => (plant.at, Int(plant.ground)))
    == [(Point { x: 58, y: 52 }, 30)]
}
