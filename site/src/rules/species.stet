// What a kind of plant is like, and how big it is in any month at any age. Lengths are in
// centimeters.
import ./month { Month }

pub const last_year = 10
pub const most_years_there = 30

// Year 1 is the year when the plan is planted.
pub type Year = Int where 1 <= it <= last_year, "Choose from 1 to 10 years."
pub type YearsThere = Int where 0 <= it <= most_years_there, "Give a whole number from 0 to 30."

// A plant's age is 1 in the year when it goes into the ground.
pub type Age = Int where 1 <= it <= last_year + most_years_there
pub type Height = Int where 0 <= it <= 400, "A height is from 0 to 400 cm."
pub type Spread = Int where 8 <= it <= 300, "The spread is from 8 to 300 cm."
pub type Name = Text where 1 <= it.size <= 120, "Give it a short name."
pub type Percent = Int where 0 <= it <= 100

// A plant is too leafy to see through up to `dense` percent of its height. Above that are only
// stems and flowers. Those are carried between `lowest` and `highest` percent of the height, and
// there's one for every `flower_gap` centimeters of spread.
pub table Form | label: Str | dense: Percent | lowest: Percent | highest: Percent
    | flower_gap: Int {
  mound | "Mound of small flowers"  | 92 | 40 | 98 | 3
  bush  | "Bush with large flowers" | 95 | 48 | 96 | 6
  daisy | "Daisies"                 | 80 | 66 | 98 | 4
  spire | "Spires"                  | 66 | 62 | 86 | 9
  plate | "Flat heads"              | 80 | 78 | 98 | 6
  cup   | "Cups on short stems"     | 60 | 76 | 90 | 7
  globe | "Globes on bare stems"    | 28 | 78 | 94 | 20
  airy  | "See-through stems"       | 35 | 62 | 98 | 4
  grass | "Grass with plumes"       | 78 | 78 | 88 | 8
}

pub table Color | label: Str | petal: Literal | shade: Literal {
  white         | "White"    | "#fffdf4"      | "#d5d3bd"
  cream         | "Cream"    | "#f3e2b3"      | "#cdb277"
  lime          | "Lime"     | "#d3e05a"      | "#a1b336"
  yellow        | "Yellow"   | "#ffd632"      | "#dda412"
  orange        | "Orange"   | "#f78f2d"      | "#cc6216"
  red           | "Red"      | "#e23d36"      | "#a82125"
  wine          | "Wine"     | "#a32c5a"      | "#701a3e"
  magenta       | "Magenta"  | "#dd4f9e"      | "#a82d77"
  pink          | "Pink"     | "#f8a9c4"      | "#df769d"
  lilac         | "Lilac"    | "#bfa3ec"      | "#9274cc"
  purple        | "Purple"   | "#8d55cf"      | "#61329f"
  blue          | "Blue"     | "#5b83ea"      | "#3655b8"
}

pub table Foliage | label: Str {
  green           | "Green"
  dark            | "Dark green"
  silver          | "Silver"
  bronze          | "Bronze"
}

pub data Species {
  name: Name,
  latin: Text = "",
  form: Form,
  color: Color,
  foliage: Foliage = :green,
  is_evergreen: Bool = false,
  // The spread and the heights are those of a full-grown plant. A height of 0 means dormant.
  spread: Spread,
  heights: [Height; 12],
  flowering: List<Month>,
  years_to_mature: Year,
}

pub fn Species.is_dormant(self, month: Month) -> Bool { @heights[Int(month)] == 0 }

pub fn Species.is_blooming(self, month: Month) -> Bool {
  claim result == (@flowering.has(month) and @heights[Int(month)] > 0)

  @flowering.has(month) and not @is_dormant(month)
}

// A plant starts at half its full size, and grows evenly from there.
fn Species.percent_grown(self, age: Age) -> Percent {
  claim result >= 50

  if age >= @years_to_mature { return 100 }
  50 + 50 * (age - 1) / (@years_to_mature - 1)
}

// Whether `size` is on the straight line from half of `full` at age 1 to all of it at the age
// `mature`. Rounding may be out by a centimeter and a hundredth of the full size.
spec fn is_on_course(size: Int, full: Int, age: Int, mature: Int) -> Bool {
  steps = 2 * (mature - 1)
  100 * (size * steps - full * (mature - 1 + age - 1)).abs() <= (100 + full) * steps
}

pub fn Species.height_in(self, month: Month, age: Age) -> Height {
  claim (result == 0) == @is_dormant(month)
  claim result <= @heights[Int(month)]
  claim if age >= @years_to_mature { result == @heights[Int(month)] }
  claim if age < @years_to_mature {
    is_on_course(result, @heights[Int(month)], age, @years_to_mature)
  }

  (@heights[Int(month)] * @percent_grown(age)).ceil_div(100)
}

// The spread doesn't depend on the month, since a dormant plant's roots are still there.
pub fn Species.spread_in(self, age: Age) -> Int {
  claim @spread / 2 <= result <= @spread
  claim if age >= @years_to_mature { result == @spread }
  claim if age < @years_to_mature { is_on_course(result, @spread, age, @years_to_mature) }

  @spread * @percent_grown(age) / 100
}

pub proof fn never_shrinks(species: Species, earlier: Age, later: Age) {
  claim if earlier <= later { species.spread_in(earlier) <= species.spread_in(later) }
}

// The radius of the ground that a plant takes up when it's planted, which no other may share.
pub fn Species.ground(self) -> Int {
  claim 4 * result <= @spread < 4 * (result + 1)

  @spread / 4
}

pub fn Species.tallest(self) -> Height { @heights.max() else 0 }
