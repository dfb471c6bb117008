// The months of the year.

pub table Month | label: Str {
  january       | "January"
  february      | "February"
  march         | "March"
  april         | "April"
  may           | "May"
  june          | "June"
  july          | "July"
  august        | "August"
  september     | "September"
  october       | "October"
  november      | "November"
  december      | "December"
}

pub fn Month.short(self) -> Str { @label.first_bytes(3) }

// The month that's this many later, going on round the year. A negative number goes back.
pub fn Month.plus(self, months: Int) -> Month { Month.all[(Int(self) + months).floor_mod(12)] }

// Every month from this one to `last`, which may be in the next year.
pub fn Month.through(self, last: Month) -> List<Month> {
  List.filled_by((Int(last) - Int(self)).floor_mod(12) + 1, i => @plus(i))
}

// Splits months into unbroken runs. December and January are neighbors.
pub fn runs(months: [Month]) -> List<List<Month>> {
  if Month.all.all(month => months.has(month)) { return [Month.january.through(:december)] }

  var found = List<List<Month>>()
  for first in Month.all {
    if not months.has(first) or months.has(first.plus(-1)) { continue }
    var last = first
    while months.has(last.plus(1)) { last = last.plus(1) }
    found.push(first.through(last))
  }

  found
}

// Words such as "March to May, September".
pub fn describe(months: [Month]) -> Text { runs(months).map(describe_run).join(", ") }

fn describe_run(run: List<Month>) -> Text {
  (first, last) = (run[0].label, run[run.size - 1].label)
  match run.size {
    1 => first
    2 => "{first} and {last}"
    else => "{first} to {last}"
  }
}

expect describe([]) == ""
expect describe([:september, :may, :march, :april]) == "March to May, September"
expect describe([:january, :december]) == "December and January"
expect describe(Month.all) == "January to December"

test "runs hold each month that was given, once" (months: List<Month>) {
  found = runs(months).flat_map(run => run)
  for month in Month.all {
    expect found.count(other => other == month) == if months.has(month) { 1 } else { 0 }
  }
}
