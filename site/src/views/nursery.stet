// The plants to choose from.
import icons { Icon }
import locale
import text_search
import ../rules/month { Month, describe }
import ../rules/species { Species }
import ../state/editing
import ../state/helping
import ../state/panels
import ../state/plan
import ./portrait { Portrait }

fn matches(species: Species) -> Bool {
  text_search.contains("{species.name} {species.latin} {species.color.label}", panels.search.trim())
    and (panels.wanted_month.map(month => species.is_blooming(month)) else true)
}

fn listed() -> List<(Int, Species)> {
  var found =
    plan.saved.species.map((number, species) => (number, species)).filter(it => matches(it.1))
  locale.sort_by(edit found, it => it.1.name)
  found
}

pub view Nursery() {
  live rows = listed()

  <div class="filters">
    <input
      type="search"
      aria-label="Search plants"
      placeholder="Name or color"
      value={panels.search}
      on.input={panels.search_for(value)}
    />
    <select aria-label="In flower" value={panels.wanted_month} on.change={panels.want_month(value)}>
      <option value="">"Any month"</option>
      for month in Month.all { <option value={month.name}>{month.label}</option> }
    </select>
    <button
      aria-label="New plant"
      data-tip="Describe a plant of your own"
      on.click={panels.open_form(:new_plant)}
    >
      "New"
    </button>
  </div>
  if @rows.is_empty() {
    <p class="hint muted">"No plant matches that."</p>
  } else {
    <p class="hint muted">"Drag a picture onto the plan, or press + to have a place found."</p>
  }
  <ul class="nursery">
    for (number, species) in @rows key number { <Offer number={number} species={species}/> }
  </ul>
}

view Offer(number: Int, species: Species) {
  <li>
    <span
      class="grip"
      data-offer={species.name}
      on.pointerdown={editing.pick_up(number, event)}
      on.pointermove={editing.carry(event, panels.chart)}
      on.pointerup={editing.release(event)}
      on.pointercancel={editing.cancel_drag()}
    >
      <Portrait species={species}/>
    </span>
    <div class="about">
      <b>{species.name}</b>
      <small class="muted">"{species.tallest()} cm tall, {species.spread} wide"</small>
      <span
        class="season"
        role="img"
        aria-label="In flower: {describe(species.flowering)}"
        data-tip={describe(species.flowering)}
      >
        for month in Month.all {
          if species.is_blooming(month) {
            <i class="on" style.background-color={species.color.petal}></i>
          } else {
            <i></i>
          }
        }
      </span>
    </div>
    <button
      class="ghost icon small"
      aria-label="Edit {species.name}"
      on.click={panels.open_form(:plant(number))}
    >
      <Icon name={icons.pencil}/>
    </button>
    <button class="icon small" aria-label="Add {species.name}" on.click={helping.add_group(number)}>
      <Icon name={icons.plus}/>
    </button>
  </li>
}

// The picture that follows the pointer until it reaches the bed.
pub view CarriedPlant() {
  (number, x, y) = editing.in_the_air else return
  species = plan.saved.species.get(number) else return

  <div class="carried" style.left="{x}px" style.top="{y}px"><Portrait species={species}/></div>
}
