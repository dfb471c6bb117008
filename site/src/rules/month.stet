// The months of the year.

pub table Month | label: Str {
  january       | "January"
  february      | "February"
  march         | "March"
  april         | "April"
  may           | "May"
  june          | "June"
  july          | "July"
  august        | "August"
  september     | "September"
  october       | "October"
  november      | "November"
  december      | "December"
}

pub fn Month.short(self) -> Str { @label.first_bytes(3) }

// The month that's this many later, going on round the year. A negative number goes back.
pub fn Month.plus(self, months: Int) -> Month {
  claim Int(result) == (Int(self) + months).floor_mod(12)

  Month.all[(Int(self) + months).floor_mod(12)]
}

// How many months it is until `other` next comes round, from 0 to 11.
spec fn Month.until(self, other: Month) -> Int {
  if Int(other) >= Int(self) { Int(other) - Int(self) } else { Int(other) + 12 - Int(self) }
}

// Every month from this one to `last`, which may be in the next year.
pub fn Month.through(self, last: Month) -> List<Month> {
  claim every month: Month { result.has(month) == (@until(month) <= @until(last)) }

  prove every month: Month { @plus(@until(month)) == month }
  List.filled_by((Int(last) - Int(self)).floor_mod(12) + 1, i => @plus(i))
}

spec fn is_unbroken(months: [Month], first: Month, last: Month) -> Bool {
  every month: Month {
    if first.until(month) <= first.until(last) { months.has(month) }
  }
}

// Splits months into unbroken runs. December and January are neighbors.
pub fn runs(months: [Month]) -> List<List<Month>> {
  claim every month: Month {
    (any run in result { run.has(month) }) == months.has(month)
  }

  if Month.all.all(month => months.has(month)) { return [Month.january.through(:december)] }

  var found = List<List<Month>>()

  // There's a gap somewhere, so going back from any of the months leads to the start of its run.
  prove every month in months {
    any first: Month {
      not months.has(first.plus(-1)) and is_unbroken(months, first, month)
    }
  }

  for done, first in Month.all {
    invariant every run in found {
      every month in run { months.has(month) }
    }

    invariant every start: Month {
      every month: Month {
        if Int(start) < done
            and not months.has(start.plus(-1))
            and is_unbroken(months, start, month) {
          any run in found { run.has(month) }
        }
      }
    }

    if not months.has(first) or months.has(first.plus(-1)) { continue }
    var last = first
    while months.has(last.plus(1)) {
      invariant is_unbroken(months, first, last)

      last = last.plus(1)
    }

    found.push(first.through(last))
  }

  found
}

// Words such as "March to May, September".
pub fn describe(months: [Month]) -> Text { runs(months).map(describe_run).join(", ") }

fn describe_run(run: List<Month>) -> Text {
  (first, last) = (run[0].label, run[run.size - 1].label)
  match run.size {
    1 => first
    2 => "{first} and {last}"
    else => "{first} to {last}"
  }
}

expect describe([]) == ""
expect describe([:september, :may, :march, :april]) == "March to May, September"
expect describe([:january, :december]) == "December and January"
expect describe(Month.all) == "January to December"

test "runs hold each month that was given, once" (months: List<Month>) {
  found = runs(months).flat_map(run => run)
  for month in Month.all {
    expect found.count(other => other == month) == if months.has(month) { 1 } else { 0 }
  }
}

// A run is described by its two ends, so it mustn't skip a month or stop early.
test "for every set of months, each run is in order and as long as it can be" {
  for bits in 0..4095 {
    months = Month.all.filter(month => ((bits >> Int(month)) & 1) == 1)
    for run in runs(months) {
      numbers = run.map(month => Int(month))
      expect numbers == List.filled_by(run.size, i => (numbers[0] + i) % 12)
      expect not months.has(Month.all[(numbers[0] + 11) % 12])
      expect not months.has(Month.all[(numbers[0] + run.size) % 12])
    }
  }
}
