// The selected group: how it's doing this month, and its settings.
import icons { Icon }
import ../rules/group { Count, Drift, Group, Spacing }
import ../rules/species { Species }
import ../rules/swap_outcome { inherited_gap }
import ../state/editing
import ../state/helping
import ../state/panels
import ../state/plan
import ../state/viewing
import ./ground_box { GroundBox }
import ./portrait { Portrait }

pub view Inspector(number: Int) {
  fn set(changed: Group) { plan.change(garden => garden.set_group(number, changed)) }

  group = plan.shown.groups.get(number) else return
  species = plan.shown.species_for(group.species)
  fitted = plan.shown.bed.count_of(number)
  is_in_ground = plan.shown.is_in_ground(number)

  <section class="inspector" aria-label="Selected group">
    <header>
      <Portrait species={species}/>
      <div>
        <h2>"{number}. {species.name}"</h2>
        <p id="progress" class="muted">{progress(number, species)}</p>
      </div>
      <button class="ghost icon small" aria-label="Deselect" on.click={editing.select(none)}>
        <Icon name={icons.x}/>
      </button>
    </header>
    <div class="settings">
      <label>
        "How many"
        <input
          type="number"
          min="1"
          max="50"
          disabled={is_in_ground}
          value={group.count}
          on.change={set(Group { ..group, count: value })}
        />
      </label>
      <label>
        "Spacing"
        <select
          disabled={is_in_ground}
          value={group.spacing}
          on.change={set(Group { ..group, spacing: value })}
        >
          for spacing in Spacing.all { <option value={spacing.name}>{spacing.label}</option> }
        </select>
      </label>
      <label>
        "Shape"
        <select
          disabled={is_in_ground}
          value={group.drift}
          on.change={set(Group { ..group, drift: value })}
        >
          for drift in Drift.all { <option value={drift.name}>{drift.label}</option> }
        </select>
      </label>
    </div>
    <div class="ground">
      <GroundBox number={number}/>
      if plan.shown.in_ground.get(number) is some(years) {
        <label>
          "Years there already"
          <input
            type="number"
            min="0"
            max="30"
            value={years}
            on.change={plan.change(garden => garden.mark_in_ground(number, value))}
          />
        </label>
      }
    </div>
    <p id="fit" class="muted" class.short={fitted < group.count}>
      if is_in_ground {
        "Untick first to move, change or remove it."
      } else if fitted < group.count {
        "There's room here for {fitted} of the {group.count}."
      } else if inherited_gap(plan.shown, number) is some(gap) {
        "They stand at least {gap} cm apart. Moving or changing the group makes that {group.pitch(species.spread)}."
      } else if fitted > 1 {
        "Plant them {group.pitch(species.spread)} cm apart."
      } else {
        "It spreads to {species.spread} cm."
      }
    </p>
    <footer>
      <button class="small" disabled={is_in_ground} on.click={helping.find_better_place(number)}>
        <Icon name={icons.wand_sparkles}/>"Find a better place"
      </button>
      <button class="small ghost" on.click={panels.open_form(:plant(group.species))}>
        "Details"
      </button>
      <button class="small ghost" disabled={is_in_ground} on.click={editing.remove_selected()}>
        <Icon name={icons.trash_2}/>"Remove"
      </button>
    </footer>
  </section>
}

fn progress(number: Int, species: Species) -> Text {
  month = viewing.month
  height = species.height_in(month, plan.shown.age_of(number, viewing.year))
  if height == 0 { return "Dormant in {month.label}" }
  showing = viewing.display.showing(number) else return "{height} cm tall in {month.label}"
  "{height} cm tall, {showing.seen} of {showing.total().with_noun("flower", "flowers")} in view"
}
