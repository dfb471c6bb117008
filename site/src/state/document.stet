// The plan that's being worked on.
import ../rules/example { example_garden }

pub var garden = example_garden()
