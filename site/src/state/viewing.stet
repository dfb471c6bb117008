// When the garden is being looked at, from where, and what's seen.
import ../rules/crowding { squeezes_in }
import ../rules/display { displays_of }
import ../rules/month { Month }
import ../rules/sight { Viewer, look }
import ../rules/species { Year }
import ./plan

pub var month = Month.june
pub var year: Year = 3
pub var is_playing = false
pub var marks_hidden = true

pub live spot_index = plan.spot_index
pub live spot = plan.garden.spots[@spot_index]
pub live viewer = Viewer(plan.garden, @spot)
pub live sightings = look(plan.garden, @viewer, @month, @year)
pub live displays = displays_of(plan.garden, @viewer, @year)
pub live squeezes = squeezes_in(plan.garden)
pub live display = @displays[Int(@month)]

pub fn show_month(month: Month) { (@month, @is_playing) = (month, false) }
pub fn show_year(year: Year) { (@year, @is_playing) = (year, false) }
pub fn look_from(index: Size) { plan.choose_spot(index) }
pub fn mark_hidden(is_on: Bool) { @marks_hidden = is_on }
pub fn play_or_pause() { @is_playing = not @is_playing }

pub fn pause() { @is_playing = false }

task turn_the_calendar {
  run while @is_playing

  loop {
    await sleep(800ms)
    @month = @month.plus(1)
    if @month == :january { @year = Year.of(@year + 1) else 1 }
  }
}

// On a phone, the panels are below the view, which may have been scrolled away.
pub fn bring_into_sight() { Window.scroll_into_view("outlook") }
