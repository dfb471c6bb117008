// The advice: spots in the bed, hidden blooms, bare months, crowding, and groups that don't fit.
import icons { Icon }
import ../rules/advice {
  CrowdedGroups, HiddenGroup, ShortGroup, bare_spells, crowded_groups, group_to_move, hidden_groups,
  short_groups, spots_in_bed,
}
import ../rules/display { displays_of }
import ../rules/month { Month, describe }
import ../rules/sight { Viewer }
import ../state/editing
import ../state/helping
import ../state/panels
import ../state/plan
import ../state/viewing

live inside = spots_in_bed(plan.shown)
live hidden = hidden_groups(plan.shown, viewing.displays)
live bare = bare_spells(viewing.displays)
live crowded = crowded_groups(viewing.squeezes)
live short = short_groups(plan.shown)

// The year from each of the other spots. It waits for a drag to end, which keeps the drag smooth.
live outlooks = plan.saved.spots
  .filter(spot => plan.saved.spots.get(viewing.spot_index) != spot)
  .map(spot => (spot.name, displays_of(plan.saved, Viewer(plan.saved, spot), viewing.year)))

pub live count = @inside.size + @hidden.size + @bare.size + @crowded.size + @short.size

pub view Findings() {
  <div class="findings" tabindex="-1">
    <p class="muted">"As seen from " <b>{viewing.spot.name}</b> " in year {viewing.year}."</p>
    if @count == 0 {
      <p class="all-clear">
        <Icon name={icons.circle_check}/>
        "Every month has flowers in view, no group is mostly hidden, and everything has room to grow."
      </p>
    }
    for index in @inside { <InsideCard index={index}/> }
    for found in @hidden key found.showing.group { <HiddenCard found={found}/> }
    for spell in @bare key spell[0] { <BareCard months={spell}/> }
    for found in @short key found.group { <ShortCard found={found}/> }
    for found in @crowded key "{found.first} {found.second}" { <CrowdedCard found={found}/> }
  </div>
}

view ShowMe(on.show) {
  fn show() {
    on.show()
    viewing.bring_into_sight()
  }

  <button class="small" on.click={show()}>"Show me"</button>
}

// `group` is the one that's best moved, and `other` is moved instead if that's in the ground.
view Remedies(group: Int, other: Int, on.show) {
  live movable = group_to_move(plan.shown, group, other)
  live in_ground = [group, other].first_where(it => plan.shown.is_in_ground(it))

  if @movable is none {
    <p>
      if group == other {
        "It's in the ground, so it can't move."
      } else {
        "Both are in the ground, so neither can move."
      }
    </p>
  } else if @in_ground is some(fixed) {
    <p>"{plan.shown.group_name(fixed)} is in the ground, so it stays put."</p>
  }
  <footer>
    <ShowMe on.show={on.show()}/>
    if @movable is some(moved) {
      <button class="small" on.click={helping.find_better_place(moved)}>
        <Icon name={icons.wand_sparkles}/>
        if @in_ground is none {
          "Find a better place"
        } else {
          "Find a better place for {plan.shown.group_name(moved)}"
        }
      </button>
    }
  </footer>
}

view InsideCard(index: Size) {
  spot = plan.shown.spots.get(index) else return

  <article data-kind="inside">
    <h3><Icon name={icons.map_pin}/>"{spot.name} is inside the bed"</h3>
    <p>"Drag it out of the bed on the plan."</p>
    <footer><ShowMe on.show={viewing.look_from(index)}/></footer>
  </article>
}

view HiddenCard(found: HiddenGroup) {
  live showing = found.showing

  live better_spot = @outlooks.first_where(
    ((_, displays)) => displays[Int(found.worst)].showing(@showing.group)?.is_mostly_hidden()
      == false
  )

  // What's in the way is only offered a move if the hidden group can't have one.
  live stand_in = if plan.shown.is_in_ground(@showing.group) {
    found.culprit
  } else {
    @showing.group
  }

  fn show() {
    viewing.show_month(found.worst)
    viewing.mark_hidden(true)
    editing.select(@showing.group)
  }

  <article data-kind="hidden">
    <h3>
      <Icon name={icons.eye_off}/>
      "{plan.shown.group_name(@showing.group)} is hidden in {describe(found.months)}"
    </h3>
    <p>
      "In {found.worst.label}, {@showing.seen} of its {@showing.total().with_noun("flower", "flowers")} can be seen. "
      if found.culprit == @showing.group {
        "Its own plants are in the way."
      } else {
        "{plan.shown.group_name(found.culprit)} is in the way."
      }
      if @better_spot is some((name, _)) { " It shows better from {name}." }
    </p>
    <Remedies group={@showing.group} other={@stand_in} on.show={show()}/>
  </article>
}

view BareCard(months: List<Month>) {
  live has_hidden = months.any(month => viewing.displays[Int(month)].hidden > 0)
  live target = if months.has(viewing.month) { viewing.month } else { months[0] }

  fn browse() {
    viewing.show_month(@target)
    panels.browse_plants(@target)
  }

  <article data-kind="bare">
    <h3><Icon name={icons.calendar_x}/>"No flowers to see in {describe(months)}"</h3>
    <p>
      if @has_hidden {
        "What's in bloom then is out of sight."
      } else {
        "Nothing in the bed is in bloom then."
      }
    </p>
    <footer>
      <ShowMe on.show={viewing.show_month(@target)}/>
      <button class="small" on.click={browse()}>
        <Icon name={icons.sprout}/>"Plants for {@target.label}"
      </button>
    </footer>
  </article>
}

view ShortCard(found: ShortGroup) {
  <article data-kind="short">
    <h3><Icon name={icons.circle_alert}/>"{plan.shown.group_name(found.group)} doesn't fit"</h3>
    <p>
      "There's room for {found.fitted} of its {found.wanted}. The rest aren't drawn or on the shopping list."
    </p>
    <Remedies group={found.group} other={found.group} on.show={editing.select(found.group)}/>
  </article>
}

view CrowdedCard(found: CrowdedGroups) {
  live first = plan.shown.group_name(found.first)
  live second = plan.shown.group_name(found.second)
  live can_both_move = not [found.first, found.second].any(it => plan.shown.is_in_ground(it))

  fn show() {
    viewing.show_year(found.from)
    editing.select(found.second)
  }

  <article data-kind="crowded">
    if found.first == found.second {
      <h3><Icon name={icons.shrink}/>"{@first} is crowded from year {found.from}"</h3>
      if @can_both_move {
        <p>"Close planting fills in sooner, but will need thinning."</p>
        <footer>
          <ShowMe on.show={show()}/>
          <button class="small" on.click={helping.space_out(found.first)}>
            <Icon name={icons.expand}/>"Space them out"
          </button>
        </footer>
      } else {
        <Remedies group={found.first} other={found.first} on.show={show()}/>
      }
    } else {
      <h3>
        <Icon name={icons.shrink}/>"{@first} and {@second} crowd each other from year {found.from}"
      </h3>
      if @can_both_move { <p>"Move one of them, or plant fewer."</p> }
      <Remedies group={found.second} other={found.first} on.show={show()}/>
    }
  </article>
}
