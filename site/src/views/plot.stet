// The bed from above, where things are dragged into place.
import widgets/toasts
import ../art/chart { Chart, meters }
import ../art/sketch { outline_path }
import ../art/sprite { Sprite }
import ../rules/crowding { is_squeezed }
import ../rules/figure { Figure }
import ../rules/garden { Spot }
import ../rules/group { Group }
import ../rules/moves { Handle, label_place, without_corner }
import ../rules/outline { Outline, Point }
import ../state/editing
import ../state/panels
import ../state/plan
import ../state/viewing
import ./drawing { Drawing }
import ./pickers { SettingIcon }

// This follows the saved plan and not the draft, so that the ground stays still under a drag.
pub live chart = match panels.side {
  :advice | :plants => Chart.of_bed(plan.saved)
  :bed => Chart.for_shaping(plan.saved)
  :spots => Chart.with_spots(plan.saved)
}

pub view Plot() {
  live outline = plan.garden.bed.outline

  <div class="plot" role="presentation" on.click={if event.target_is_self { editing.select(none) }}>
    <div
      id="plan"
      style.--aspect={@chart.aspect()}
      on.pointermove={editing.follow(event, F64(@chart.bounds.width()) / event.width)}
      on.pointerup={editing.release(event)}
      on.pointercancel={editing.cancel_drag()}
    >
      <svg viewBox={@chart.view_box()} role="img" aria-label="Plan of the bed">
        <path
          class="soil"
          role="presentation"
          d={outline_path(@outline)}
          on.click={editing.select(none)}
        />
        <path class="grid" d={@chart.grid()}/>
        for number, _ in plan.garden.groups { <GroupOfPlants number={number}/> }
        if panels.side == :spots {
          (eye, middle) = (viewing.spot.at, @outline.bounds().center())
          <line class="gaze" x1={eye.x} y1={eye.y} x2={middle.x} y2={middle.y}/>
        }
      </svg>
      if panels.side == :bed {
        <OutlineHandles outline={@outline}/>
      } else if panels.side != :spots {
        for number, group in plan.garden.groups { <GroupLabel number={number} group={group}/> }
      }
      for index, spot in plan.garden.spots key index { <SpotMarker index={index} spot={spot}/> }
    </div>
    if not plan.garden.groups.is_empty() and panels.side is :advice | :plants {
      <p class="hint">"Drag a group, and watch the view change."</p>
    }
    if plan.garden.groups.is_empty() and panels.side == :advice {
      <button class="primary invitation" on.click={panels.browse_plants(none)}>
        "Choose some plants"
      </button>
    }
  </div>
}

view GroupOfPlants(number: Int) {
  live figures = viewing.sightings.map(it => it.figure).filter(it => it.plant.group == number)

  <g
    class="group"
    class.selected={editing.selected == number}
    data-group={number}
    on.pointerdown={editing.grab(:group(number), event)}
    on.pointermove={}
  >
    for index, figure in @figures key index { <PlantFromAbove figure={figure}/> }
  </g>
}

view PlantFromAbove(figure: Figure) {
  species = plan.garden.species.get(figure.plant.species) else return

  <g
    class="plant"
    class.dormant={figure.height == 0}
    class.crowded={is_squeezed(figure.plant, viewing.squeezes, viewing.year)}
    data-species={species.name}
    transform="translate({figure.plant.at.x} {figure.plant.at.y})"
  >
    if figure.height == 0 {
      <circle class="crown" r="2.4" style.fill={species.color.petal}/>
    } else {
      <Drawing sprite={Sprite(figure, species, viewing.month)} is_from_above={true}/>
    }
    <circle class="reach" r={figure.radius}/>
  </g>
}

// A button that sits at a point of the plan, and is moved by dragging or with the arrow keys.
view Pin(handle: Handle, at: Point, children: view(), ...button) {
  live place = @chart.percent_of(at)

  <button
    class="plain pin"
    style.--across="{@place.0}%"
    style.--down="{@place.1}%"
    on.pointerdown={editing.grab(handle, event)}
    on.pointermove={}
    on.keydown={editing.nudge(handle, event)}
    ...
  >
    children()
  </button>
}

view GroupLabel(number: Int, group: Group) {
  name = plan.garden.species.get(group.species)?.name else return

  <Pin
    class="label"
    class.short={plan.garden.bed.plants_of(number).size < group.count}
    id="group-{number}"
    handle={:group(number)}
    at={label_place(plan.garden, number, group)}
    aria-label="Group {number}, {name}"
    aria-pressed={editing.selected == number}
    on.click={editing.select(number)}
  >
    "{number}"<span class="name">{name}</span>
  </Pin>
}

view OutlineHandles(outline: Outline) {
  fn remove(index: Size) {
    if without_corner(plan.saved, index) is some(garden) {
      plan.replace_with(garden)
    } else {
      toasts.show("The bed needs that corner to keep a shape.")
    }
  }

  fn remove_on_delete(index: Size, event: KeyEvent) {
    if event.key is not ("Delete" | "Backspace") { return }
    event.stop_propagation()
    remove(index)
  }

  for index, edge in outline.edges() key index {
    <span on.keydown={if not event.repeat { remove_on_delete(index, event) }} role="presentation">
      <Pin
        class="corner"
        handle={:corner(index)}
        at={edge.from}
        aria-label="Corner {index + 1}"
        on.dblclick={remove(index)}
      />
    </span>
    <Pin
      class="edge"
      handle={:edge(index)}
      at={edge.middle()}
      aria-label="New corner after {index + 1}"
    />
  }
}

view SpotMarker(index: Size, spot: Spot) {
  live distance = spot.at.distance(plan.garden.bed.outline.bounds().center())

  <Pin
    class="spot"
    handle={:spot(index)}
    at={spot.at}
    aria-label="Move {spot.name}"
    aria-pressed={index == viewing.spot_index}
    on.focus={viewing.look_from(index)}
    on.click={viewing.look_from(index)}
  >
    <SettingIcon setting={spot.setting}/>
    <span class="name">"{spot.name}, {meters(@distance)}"</span>
  </Pin>
}
