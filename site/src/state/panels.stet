// Which panels are showing.

pub table Side | label: Str {
  advice       | "Advice"
}

pub var side = Side.advice

pub fn show_side(side: Side) { @side = side }
