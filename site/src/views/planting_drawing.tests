import test_tabs { BrowserTab, css }
import ../helpers { open_at }
import ../rules/example { example_garden }
import ../rules/outline { Bounds }
import ../rules/samples { bed_with, bulb, empty_bed, giant, group_of, pink }
import ../rules/shapes { Shape }

with test_tabs

fn is_on_the_sheet(tab: BrowserTab, target: Str) -> Bool {
  sheet = tab.bounding_box(css("#sheet"))
  tab.bounding_boxes(target).all(
    box => sheet.x <= box.x
      and box.x + box.width <= sheet.x + sheet.width
      and sheet.y <= box.y
      and box.y + box.height <= sheet.y + sheet.height
  )
}

// Each center is measured on the screen, against the outline as it's drawn there.
test "every plant is drawn once, in its own group, where it stands in the bed" {
  set_time_limit(120s)
  var garden = example_garden()
  garden.reshape(garden.bed.outline.resized(800, 300))
  tab = open_at("Planting plan", garden)
  bed = tab.bounding_box(css("#sheet .outline"))
  (across, down) = (bed.x + bed.width / 2.0, bed.y + bed.height / 2.0)
  meters = tab.bounding_boxes(css("#sheet .across")).map(box => box.x + box.width / 2.0)
  scale = (meters[8] - meters[0]) / 800.0
  expect (across - meters[4]).abs() < 0.5 and (bed.width - bed.height - 500.0 * scale).abs() < 0.5
  expect tab.count(css("#sheet .center")) == garden.bed.plants.size
  for number, _ in garden.groups {
    drawn = tab.bounding_boxes(css("#sheet [data-group=\"{number}\"] .center")).map(
      box => (
        (360.0 + (box.x + box.width / 2.0 - across) / scale).round(),
        (130.0 + (box.y + box.height / 2.0 - down) / scale).round(),
      )
    )
    plants = garden.bed.plants_of(number)
    expect drawn.size == plants.size
    expect plants.all(plant => drawn.has((F64(plant.at.x), F64(plant.at.y))))
  }
}

test "the drawing has the grid's meters, the corner, the bed's size and each group's number" {
  tab = open_at("Planting plan", bed_with([
    group_of(1, giant, 200, 100),
    group_of(3, bulb, 50, 50),
  ]))
  expect tab.texts(css("#sheet .across")) == ["0 m", "1 m", "2 m", "3 m", "4 m"]
  expect tab.texts(css("#sheet .down")) == ["0 m", "1 m", "2 m"]
  expect tab.texts(css("#sheet .size")) == ["400 cm wide", "200 cm deep"]
  expect tab.texts(css("#sheet .tag")) == ["1", "2"]
  expect tab.texts(css("#sheet [data-group] text")) == ["1", "2", "2", "2"]
  (corner, bed) =
    (tab.bounding_box(css("#sheet .origin")), tab.bounding_box(css("#sheet .outline")))
  expect (corner.x + corner.width / 2.0 - bed.x).hypot(corner.y + corner.height / 2.0 - bed.y) < 3.0
}

test "a group's plants are filled in as it's ticked" {
  tab = open_at("Planting plan", bed_with([
    group_of(1, giant, 200, 100),
    group_of(3, bulb, 50, 50),
  ]))
  expect tab.count(css("#sheet .in-ground")) == 0
  tab.click("In the ground: Bulb (2)")
  expect tab.count(css("#sheet .in-ground .plant")) == 3 and tab.count(css("#sheet .plant")) == 4
}

test "a bed of any size fits on the sheet, with labels that don't run together or under a button" {
  set_time_limit(120s)
  (width, depth) = each((50, 50), (3000, 50), (50, 3000), (3000, 3000))
  var garden = empty_bed()
  garden.reshape(Shape.straight.filling(Bounds { left: 0, top: 0, right: width, bottom: depth }))
  garden.set_group(1, group_of(7, bulb, 20, 20))
  garden.set_group(2, group_of(1, pink, width - 10, depth - 10))
  tab = open_at("Planting plan", garden)
  for window in [1280, 360] {
    tab.resize(window, 800)
    expect is_on_the_sheet(tab, css("#sheet :is(text, .outline, .plant)"))
    expect not tab.overflows_horizontally(css("html"))
    labels = tab.bounding_boxes(css("#sheet :is(.across, .down, .size, .tag), .drawing button"))
    expect labels.all(label => labels.count(other => other.overlaps(label)) == 1)
    expect not tab.bounding_box("Zoom in").overlaps(tab.bounding_box(css("#sheet")))
  }
}
