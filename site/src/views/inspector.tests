import test_tabs { css, open_tab }
import ../helpers { enter, open_with, plants_in_view, saved_plan }
import ../rules/samples { bed_with, bulb, giant, group_of, pink, pink_behind_giant, with_in_ground }

with test_tabs

test "the selected group says how it's doing in the month that's shown" {
  tab = open_with(pink_behind_giant())
  tab.click("Group 1, Pink")
  expect tab.texts(css("#progress")) == ["20 cm tall, 0 of 13 flowers in view"]
  tab.click("Group 2, Giant")
  tab.type("Year", "2")
  expect tab.texts(css("#progress")) == ["135 cm tall in June"]
  tab.press("[")
  expect tab.texts(css("#progress")) == ["Dormant in May"]
}

test "a group's number, spacing and shape can be changed" {
  tab = open_with(bed_with([group_of(1, pink, 200, 100)]))
  tab.click("Group 1, Pink")
  enter(tab, "How many", "5")
  expect plants_in_view(tab, "Pink") == 5 and tab.is_visible("Plant them 36 cm apart.")
  tab.type("Spacing", "Wide")
  tab.type("Shape", "Left to right")
  expect tab.is_visible("Plant them 48 cm apart.")
  expect saved_plan(tab).groups.get(1)
    == Group { ..group_of(5, pink, 200, 100), spacing: :wide, drift: :across }
}

test "asking for just the number that there's room for keeps those plants" {
  tab = open_tab("/")
  tab.click("Group 10, Peony")
  enter(tab, "How many", "12")
  room = plants_in_view(tab, "Peony")
  expect 1 < room < 12 and tab.is_visible("There's room here for {room} of the 12.")
  enter(tab, "How many", "{room}")
  expect plants_in_view(tab, "Peony") == room
}

test "asking for one more plant doesn't leave fewer" {
  tab = open_with(bed_with([group_of(3, pink, 0, 2), group_of(1, pink, 1, 0)]))
  tab.click("Group 1, Pink")
  expect saved_plan(tab).bed.plants_of(1).size == 3
  enter(tab, "How many", "4")
  expect saved_plan(tab).bed.plants_of(1).size >= 3
}

test "a number that's typed is kept when another group is pressed" {
  tab = open_with(pink_behind_giant())
  tab.click("Group 1, Pink")
  tab.type("How many", "5")
  tab.click("Group 2, Giant")
  expect plants_in_view(tab, "Pink") == 5 and tab.is_visible("2. Giant")
}

test "a number that makes no sense is turned down" {
  tab = open_with(bed_with([group_of(3, pink, 200, 100)]))
  tab.click("Group 1, Pink")
  for typed in ["0", "51", "", "2.5"] {
    enter(tab, "How many", typed)
    expect plants_in_view(tab, "Pink") == 3
  }
}

test "a group that doesn't fit says so" {
  tab = open_with(bed_with([group_of(1, giant, 200, 100), group_of(3, bulb, 200, 100)]))
  tab.click("Group 2, Bulb")
  expect tab.texts(css("#fit")) == ["There's room here for 0 of the 3."]
}

test "Delete removes just the selected group, and not while typing" {
  tab = open_with(pink_behind_giant())
  tab.click("Group 2, Giant")
  tab.press_in("How many", "backspace")
  expect plants_in_view(tab, "Giant") == 1
  tab.press_in("Group 2, Giant", "delete")
  tab.press("delete")
  expect saved_plan(tab).groups.keys() == [1]
  tab.press("ctrl+z")
  expect saved_plan(tab) == pink_behind_giant()
}

test "a group in the ground can't be changed or removed until it's unticked" {
  tab = open_with(with_in_ground(pink_behind_giant(), [2]))
  tab.click("Group 2, Giant")
  controls = [
    "How many",
    "Spacing",
    "Shape",
    "Remove",
    css(".inspector button", text: "Find a better place"),
  ]
  expect controls.all(control => tab.is_disabled(control))
  expect tab.texts(css("#fit")) == ["Untick first to move, change or remove it."]
  tab.click("In the ground")
  expect controls.all(control => tab.is_enabled(control))
}
