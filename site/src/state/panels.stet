// Which panels are showing.
import ../art/chart { Chart }
import ../rules/month { Month }
import ./editing
import ./plan
import ./viewing

pub table Screen | label: Str {
  design         | "Design"
  calendar       | "Calendar"
  shopping       | "Shopping list"
  planting       | "Planting plan"
}

pub table Side | label: Str {
  advice       | "Advice"
  plants       | "Plants"
  bed          | "Bed"
  spots        | "Spots"
}

pub var screen = Screen.design
pub var side = Side.advice

// These narrow the list of plants.
pub var search = ""
pub var wanted_month: Month? = none

// This follows the saved plan and not the draft, so that the ground stays still under a drag.
pub live chart = match @side {
  :advice | :plants => Chart.of_bed(plan.saved)
  :bed => Chart.for_shaping(plan.saved)
  :spots => Chart.with_spots(plan.saved)
}

pub type Subject = new_plant | plant(Int)

// What the plant form is open for, if it's open.
pub var subject: Subject? = none

pub fn open_form(subject: Subject) { @subject = subject }
pub fn close_form() { @subject = none }

// Nothing stays selected or playing out of sight, where it could change unnoticed.
pub fn show_screen(screen: Screen) {
  @screen = screen
  editing.select(none)
  viewing.pause()
}

// The selected group's settings would only be in the way of drawing the bed.
pub fn show_side(side: Side) {
  @side = side
  if side is not (:advice | :plants) { editing.select(none) }
}

pub fn want_month(month: Month?) { @wanted_month = month }
pub fn search_for(text: Str) { @search = text }

pub fn browse_plants(month: Month?) { (@side, @search, @wanted_month) = (:plants, "", month) }
pub fn find_plant(name: Str) { (@side, @search, @wanted_month) = (:plants, name, none) }
