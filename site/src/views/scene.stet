// The view of the bed from the chosen spot.
import ../art/scenery { Footing, Scenery, frame_for, mark_hidden_flowers, point_out }
import ../art/sprite { Sprite }
import ../rules/figure { Figure }
import ../state/editing
import ../state/plan
import ../state/viewing
import ./drawing { Drawing }

pub view Scene() {
  live corners = plan.garden.bed.outline.corners
  live scenery = Scenery(@corners, viewing.viewer)
  live frame = frame_for(plan.garden, viewing.viewer)
  live far_to_near = viewing.sightings.sorted_by(sighting => -sighting.figure.distance)

  <svg
    id="scene"
    data-month={viewing.month.name}
    viewBox={@frame.view_box()}
    role="img"
    aria-label="The bed in {viewing.month.label} of year {viewing.year}, seen from {viewing.spot.name}"
  >
    <path class="trees" d={@scenery.trees}/>
    <path class="fence" d={@scenery.fence}/>
    <path class="planks" d={@scenery.planks}/>
    <path class="lawn" d={@scenery.lawn}/>
    <path class="stripes" d={@scenery.stripes}/>
    <path class="soil" d={@scenery.soil}/>
    for sighting in @far_to_near key "{sighting.figure.plant.at.x} {sighting.figure.plant.at.y}" {
      <Standing figure={sighting.figure}/>
    }
    if viewing.marks_hidden {
      <path class="hidden-flowers" d={mark_hidden_flowers(viewing.sightings, viewing.viewer)}/>
    }
    if editing.selected is some(group) {
      <path class="pointers" d={point_out(group, viewing.sightings, viewing.viewer)}/>
    }
  </svg>
}

view Standing(figure: Figure) {
  live footing = Footing(figure, viewing.viewer)

  species = plan.garden.species.get(figure.plant.species) else return

  // The ground under a plant is a circle, seen at a slant.
  slant = min(@footing.y / 1000.0, 0.45)

  <g
    class="plant"
    role="presentation"
    data-species={species.name}
    on.click={editing.select(figure.plant.group)}
    transform="translate({@footing.x} {@footing.y}) scale({@footing.scale})"
  >
    if figure.height == 0 {
      <ellipse class="dormant" rx={figure.plant.ground} ry={F64(figure.plant.ground) * slant}/>
    } else {
      <ellipse class="shadow" cx="2" rx={figure.radius} ry={F64(figure.radius) * slant}/>
      <Drawing sprite={Sprite(figure, species, viewing.month)}/>
    }
  </g>
}
