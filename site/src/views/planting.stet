// The planting plan: where each plant goes, to take outside.
import browser
import icons { Icon }
import ../rules/planting { Listing, listings_of, still_to_plant }
import ../state/plan
import ./ground_box { GroundBox }
import ./planting_drawing { PlantingDrawing }

pub view Planting() {
  live listings = listings_of(plan.shown)

  <div class="planting">
    <header>
      <h2>
        <small class="muted">"Planting plan"</small>
        " {still_to_plant(plan.shown).with_noun("plant", "plants")} still to plant"
      </h2>
      if not @listings.is_empty() {
        <button class="small" on.click={Window.print()}><Icon name={icons.printer}/>"Print"</button>
      }
    </header>
    if @listings.is_empty() {
      <p class="muted">
        "There's nothing to plant. Plants appear here as you put them in the bed."
      </p>
    } else {
      <PlantingDrawing listings={@listings}/>
      <section aria-label="Key">
        <h3>"Key"</h3>
        <p class="muted">
          "Each plant's center is given in centimeters, as (from the left, from the back)."
        </p>
        <ul class="key">
          for listing in @listings { <KeyEntry listing={listing}/> }
        </ul>
      </section>
    }
  </div>
}

view KeyEntry(listing: Listing) {
  group = plan.shown.groups.get(listing.group) else return
  species = plan.shown.species_for(group.species)

  <li data-group="{listing.group}">
    <div class="about">
      <b>"{listing.group}. {species.name}"</b>
      " "
      <i class="muted">{species.latin}</i>
    </div>
    <span class="count">{listing.places.size.with_noun("plant", "plants")}</span>
    <GroundBox
      number={listing.group}
      aria-label="In the ground: {plan.shown.group_name(listing.group)}"
    />
    <p class="places">
      for index, place in listing.places key index {
        <span>"({place.from_left}, {place.from_back})"</span> " "
      }
    </p>
  </li>
}
