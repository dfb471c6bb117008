const peony = Species {
  name: "Peony",
  form: :bush,
  color: :pink,
  spread: 90,
  years_to_mature: 3,
  heights: [0, 0, 1, 40, 80, 90, 80, 80, 70, 50, 0, 0],
  flowering: [:june, :december],
}

test "a plant grows from half its size to all of it, and then stops" {
  expect [1, 2, 3, 10].map(year => peony.spread_in(year)) == [45, 67, 90, 90]
  expect [1, 2, 3, 10].map(year => peony.height_in(:may, year)) == [40, 60, 80, 80]
}

test "the smallest shoot isn't rounded down to dormant" {
  expect peony.height_in(:march, 1) == 1
  expect peony.height_in(:february, 3) == 0
}

test "a plant blooms in its flowering months, unless it's dormant then" {
  expect Month.all.filter(month => peony.is_blooming(month)) == [:june]
}

test "no plant shrinks from one year to the next" (species: Species, month: Month, year: Year) {
  next = Year.of(year + 1) else return
  expect species.spread_in(next) >= species.spread_in(year)
  expect species.height_in(month, next) >= species.height_in(month, year)
}
