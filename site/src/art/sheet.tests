import ../rules/planting { listings_of }
import ../rules/samples { SampleGroups, bed_from }

type Length = Int where 400 <= it <= 8000

test "each group has one tag, which leads to one of its plants and hides no center or other tag" (
  samples: SampleGroups,
  width: Length,
  is_phone: Bool,
) {
  listings = listings_of(bed_from(samples))
  marks = listings.flat_map(it => it.places.map(place => Mark {
    group: it.group,
    place,
    radius: F64(it.ground),
  }))

  sheet = Sheet(width, 200, marks, if is_phone { 360.0 } else { 640.0 })
  expect sheet.tags.map(tag => tag.group) == listings.map(it => it.group)
  for index, tag in sheet.tags {
    expect listings[index].places.has(tag.plant)
    expect sheet.frame.with(tag.area) == sheet.frame
    expect marks.all(mark => tag.area.distance_to(mark.place) > 0.0)
    expect not sheet.tags[..index].any(other => other.area.overlaps(tag.area))
  }
}

test "a group's plants are joined by the shortest lines" {
  places = [(0, 0), (100, 0), (10, 0), (10, 30)].map(((from_left, from_back)) => Place {
    from_left,
    from_back,
  })

  expect links_between(places) == "M0 0L10 0M10 0L10 30M10 0L100 0"
  expect links_between(places[..1]) == ""
}
