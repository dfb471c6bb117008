// When the garden is being looked at, from where, and what's seen.
import ../rules/choice { Choice }
import ../rules/crowding { squeezes_in }
import ../rules/display { displays_of }
import ../rules/month { Month }
import ../rules/sight { Viewer, look }
import ../rules/species { Year }
import ./plan

pub var month = Month.june
pub var year: Year = 3
pub var is_playing = false
pub var marks_hidden = true

// This is renewed at each change to the saved plan, so it's never more than a step behind. It's
// none only until the page has started, since this file starts before plan.stet does.
var choice: Choice? = none

pub live spot_index = @choice?.index_in(plan.saved.spots) else 0
pub live spot = plan.shown.spots[@spot_index]
pub live viewer = Viewer(plan.shown, @spot)
pub live sightings = look(plan.shown, @viewer, @month, @year)
pub live displays = displays_of(plan.shown, @viewer, @year)
pub live squeezes = squeezes_in(plan.shown)
pub live display = @displays[Int(@month)]

pub fn show_month(month: Month) { (@month, @is_playing) = (month, false) }
pub fn show_year(year: Year) { (@year, @is_playing) = (year, false) }
pub fn look_from(index: Size) { @choice = Choice { spots: plan.saved.spots, index } }
pub fn mark_hidden(is_on: Bool) { @marks_hidden = is_on }
pub fn play_or_pause() { @is_playing = not @is_playing }

pub fn pause() { @is_playing = false }

// Stays at the chosen spot, wherever a change to the saved plan has left it in the list.
internal fn keep_spot() { look_from(@spot_index) }

task start_at_the_first_spot { look_from(0) }

task turn_the_calendar {
  run while @is_playing

  loop {
    await sleep(800ms)
    @month = @month.plus(1)
    if @month == :january { @year = Year.of(@year + 1) else 1 }
  }
}

// On a phone, the panels are below the view, which may have been scrolled away.
pub fn bring_into_sight() { Window.scroll_into_view("outlook") }
