// A species as it stands in the form, where parts may be blank or disagree.
import unicode
import ./catalog
import ./month { Month }
import ./species { Color, Foliage, Form, Height, Name, Species, Spread, Year }

pub data MonthEntry { key month: Month, height: Height?, is_flowering: Bool }

pub data Entry {
  name: Text,
  latin: Text,
  form: Form,
  color: Color,
  foliage: Foliage,
  is_evergreen: Bool,
  spread: Spread?,
  years_to_mature: Year?,
  months: List<MonthEntry>,
}

pub fn Entry.of(species: Species) -> Entry {
  Entry {
    name: species.name,
    latin: species.latin,
    form: species.form,
    color: species.color,
    foliage: species.foliage,
    is_evergreen: species.is_evergreen,
    spread: species.spread,
    years_to_mature: species.years_to_mature,
    months: Month.all.map(month => MonthEntry {
      month,
      height: species.heights[Int(month)],
      is_flowering: species.flowering.has(month),
    }),
  }
}

// A new entry starts as an ordinary perennial, which is quicker to adjust than a blank one.
pub fn Entry.new() -> Entry {
  usual = Species {
    name: "Perennial",
    form: :daisy,
    color: :pink,
    spread: 45,
    years_to_mature: 2,
    heights: [0, 0, 10, 25, 45, 60, 70, 70, 60, 40, 0, 0],
    flowering: [:july, :august],
  }

  Entry { ..Entry.of(usual), name: "" }
}

// What to tell the person about an entry that can't be saved.
pub data Problem { message: Text }

// The species that's described so far, with a guess for whatever is blank.
pub fn Entry.preview(self) -> Species {
  var heights: [Height; 12] = [0; 12]
  for it in @months { heights[Int(it.month)] = it.height else 0 }
  Species {
    name: Name.of(unicode.trim(@name)) else "Unnamed",
    latin: unicode.trim(@latin),
    form: @form,
    color: @color,
    foliage: @foliage,
    is_evergreen: @is_evergreen,
    spread: @spread else 45,
    years_to_mature: @years_to_mature else 1,
    heights,
    flowering: @months.filter(it => it.is_flowering).map(it => it.month),
  }
}

// `others` are the rest of the plan's species. A shared name would make the shopping list
// ambiguous.
pub fn Entry.finish(self, others: [Species]) -> Species {
  species = @preview()
  if Name.of(unicode.trim(@name)) is none {
    fail Problem { message: "Give the plant a short name." }
  }

  if others.any(other => unicode.name_key(other.name) == unicode.name_key(species.name)) {
    fail Problem { message: "There's already a plant with that name." }
  }

  if @spread is none { fail Problem { message: "Give the plant's spread." } }
  if @years_to_mature is none {
    fail Problem { message: "Say how many years it takes to reach full size." }
  }

  if species.tallest() == 0 {
    fail Problem { message: "Give it a height in at least one month." }
  }

  if species.flowering.first_where(month => species.is_dormant(month)) is some(month) {
    fail Problem { message: "It can't flower in {month.label} unless it has a height then." }
  }

  species
}

test "a species comes back from the form unchanged" {
  for _, species in catalog.catalog() { expect Entry.of(species).finish([]) == species }
}
