// The view of the bed from the chosen spot.
import ../art/scenery { Footing, Scenery, frame_for, mark_hidden_flowers, point_out }
import ../art/sprite { Sprite }
import ../rules/figure { Figure }
import ../rules/month { Month }
import ../rules/sight { Sighting }
import ../state/editing
import ../state/plan
import ../state/viewing
import ./drawing { Drawing }

live corners = plan.shown.bed.outline.corners
live scenery = Scenery(@corners, viewing.viewer)
live frame = frame_for(plan.shown, viewing.viewer)

// `children` are drawn over the plants.
pub view Scene(month: Month, sightings: List<Sighting>, children: view(), ...svg) {
  live far_to_near = sightings.map(it => it.figure).sorted_by(figure => -figure.distance)

  <svg
    class="scene"
    data-month={month.name}
    viewBox={@frame.view_box()}
    role="img"
    aria-label="The bed in {month.label} of year {viewing.year}, seen from {viewing.spot.name}"
    ...
  >
    <path class="trees" d={@scenery.trees}/>
    <path class="fence" d={@scenery.fence}/>
    <path class="planks" d={@scenery.planks}/>
    <path class="lawn" d={@scenery.lawn}/>
    <path class="stripes" d={@scenery.stripes}/>
    <path class="soil" d={@scenery.soil}/>
    for figure in @far_to_near key "{figure.plant.at.x} {figure.plant.at.y}" {
      <Standing figure={figure} month={month}/>
    }
    children()
  </svg>
}

// The rings round hidden flowers, and the arrows over the selected group.
pub view Markings() {
  if viewing.marks_hidden {
    <path class="hidden-flowers" d={mark_hidden_flowers(viewing.sightings, viewing.viewer)}/>
  }
  if editing.selected is some(group) {
    <path class="pointers" d={point_out(group, viewing.sightings, viewing.viewer)}/>
  }
}

view Standing(figure: Figure, month: Month) {
  live footing = Footing(figure, viewing.viewer)

  species = plan.shown.species.get(figure.plant.species) else return

  // The ground under a plant is a circle, seen at a slant.
  slant = min(@footing.y / 1000.0, 0.45)

  <g
    class="plant"
    role="presentation"
    data-species={species.name}
    transform="translate({@footing.x} {@footing.y}) scale({@footing.scale})"
    on.click={editing.select(figure.plant.group)}
  >
    if figure.height == 0 {
      <ellipse class="dormant" rx={figure.plant.ground} ry={F64(figure.plant.ground) * slant}/>
    } else {
      <ellipse class="shadow" cx="2" rx={figure.radius} ry={F64(figure.radius) * slant}/>
      <Drawing sprite={Sprite(figure, species, month)}/>
    }
  </g>
}
