// When the garden is being looked at, from where, and what's seen.
import ../rules/month { Month }
import ../rules/sight { Viewer, look }
import ../rules/species { Year }
import ./document

pub var month = Month.june
pub var year: Year = 3
var chosen_spot: Size = 0

// The spot that was chosen may since have been removed.
pub live spot_index: Size = min(@chosen_spot, document.garden.spots.size - 1)
pub live spot = document.garden.spots[@spot_index]
pub live viewer = Viewer(document.garden, @spot)
pub live sightings = look(document.garden, @viewer, @month, @year)

pub fn show_month(month: Month) { @month = month }
pub fn show_year(year: Year) { @year = year }
pub fn look_from(index: Size) { @chosen_spot = index }
