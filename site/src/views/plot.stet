// The bed from above, where things are dragged into place.
import ../art/sketch { outline_path }
import ../art/sprite { Sprite }
import ../rules/crowding { is_squeezed }
import ../rules/figure { Figure }
import ../state/editing
import ../state/panels
import ../state/plan
import ../state/viewing
import ./drawing { Drawing }
import ./pins { GroupLabel, OutlineHandles, SpotMarker }

pub view Plot() {
  live outline = plan.shown.bed.outline

  <div class="plot" role="presentation" on.click={if event.target_is_self { editing.select(none) }}>
    <div
      id="plan"
      style.--aspect={panels.chart.aspect()}
      on.pointermove={editing.follow(event, panels.chart)}
      on.pointerup={editing.release(event)}
      on.pointercancel={editing.cancel_drag()}
    >
      <svg viewBox={panels.chart.view_box()} role="img" aria-label="Plan of the bed">
        <path
          class="soil"
          role="presentation"
          d={outline_path(@outline)}
          on.click={editing.select(none)}
        />
        <path class="grid" d={panels.chart.grid()}/>
        for number, _ in plan.shown.groups { <GroupOfPlants number={number}/> }
        if panels.side == :spots {
          (eye, middle) = (viewing.spot.at, @outline.bounds().center())
          <line class="gaze" x1={eye.x} y1={eye.y} x2={middle.x} y2={middle.y}/>
        }
      </svg>
      if panels.side == :bed {
        <OutlineHandles outline={@outline}/>
      } else if panels.side != :spots {
        for number, group in plan.shown.groups { <GroupLabel number={number} group={group}/> }
      }
      for index, spot in plan.shown.spots key index { <SpotMarker index={index} spot={spot}/> }
    </div>
    if not plan.shown.groups.is_empty() and panels.side is :advice | :plants {
      <p class="hint">"Drag a group, and watch the view change."</p>
    }
    if plan.shown.groups.is_empty() and panels.side == :advice {
      <button class="primary invitation" on.click={panels.browse_plants(none)}>
        "Choose some plants"
      </button>
    }
  </div>
}

// As on a pin, the empty `on.pointermove` keeps a drag's moves coming to the plan wherever it goes.
view GroupOfPlants(number: Int) {
  live figures = viewing.sightings.map(it => it.figure).filter(it => it.plant.group == number)

  <g
    class="group"
    class.selected={editing.selected == number}
    class.in-ground={plan.shown.is_in_ground(number)}
    on.pointerdown={editing.grab(:group(number), event)}
    on.pointermove={}
  >
    for index, figure in @figures key index { <PlantFromAbove figure={figure}/> }
  </g>
}

view PlantFromAbove(figure: Figure) {
  species = plan.shown.species.get(figure.plant.species) else return

  <g
    class="plant"
    class.dormant={figure.height == 0}
    class.crowded={is_squeezed(figure.plant, viewing.squeezes, viewing.year)}
    data-species={species.name}
    transform="translate({figure.plant.at.x} {figure.plant.at.y})"
  >
    if figure.height == 0 {
      <circle class="crown" r="2.4" style.fill={species.color.petal}/>
    } else {
      <Drawing sprite={Sprite(figure, species, viewing.month)} is_from_above={true}/>
    }
    if plan.shown.is_in_ground(figure.plant.group) {
      <circle class="ground" r={figure.plant.ground}/>
    }
    <circle class="reach" r={figure.radius}/>
  </g>
}
