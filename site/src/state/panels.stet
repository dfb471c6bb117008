// Which panels are showing.
import ../rules/month { Month }

pub table Side | label: Str {
  advice       | "Advice"
  plants       | "Plants"
}

pub var side = Side.advice

// These narrow the list of plants.
pub var search = ""
pub var wanted_month: Month? = none

pub fn show_side(side: Side) { @side = side }
pub fn want_month(month: Month?) { @wanted_month = month }
pub fn search_for(text: Str) { @search = text }

pub fn browse_plants(month: Month?) { (@side, @search, @wanted_month) = (:plants, "", month) }
