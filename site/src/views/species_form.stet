// A dialog in which to describe a new plant, or change one.
import widgets/dialog
import ../art/sprite { Sprite }
import ../rules/entry { Entry }
import ../rules/month { Month }
import ../rules/species { Color, Foliage, Form, Species }
import ../state/panels
import ../state/plan
import ./drawing { Drawing }

// `number` is none for a new plant.
pub view SpeciesForm(number: Int?) {
  var entry = (if number is some(known) {
    plan.saved.species.get(known).map(it => Entry.of(it))
  } else {
    none
  }) else Entry()

  var first_entry = @entry
  var is_asking = false
  var problem = ""
  live preview = @entry.preview()

  fn save() {
    others = plan.saved.species.filter((other, _) => other != number).values()
    species = @entry.finish(others) catch refusal {
      @problem = refusal.message
      return
    }

    var garden = plan.saved
    garden.set_species(number else garden.next_species(), species) catch refusal {
      names = garden.group_names(refusal.groups)
      @problem = "There's no room for that spread round what's in the ground: {names}. Choose a smaller one, or untick “In the ground” first."
      return
    }

    plan.replace_with(garden)
    panels.close_form()
    if number is none { panels.find_plant(species.name) }
  }

  fn delete(known: Int) {
    plan.change(garden => garden.remove_species(known))
    panels.close_form()
  }

  fn escape() {
    if @entry == @first_entry { panels.close_form() } else { @is_asking = true }
  }

  // The dialogs close in turn, so that the focus goes back to where it was before them both.
  action discard() {
    skip if running

    @is_asking = false
    await next_draw()
    panels.close_form()
  }

  <dialog.AlertDialog class="species-form" aria-label="Plant details" on.close={escape()}>
    <form on.submit={save()} on.input={@problem = ""}>
      <h2>
        if number is none { "A plant of your own" } else { "Plant details" }
      </h2>
      <Particulars entry={edit @entry}/>
      <p class="muted">
        "Give its full-grown height in each month, in cm, and tick the months when it flowers. A height of 0 means that it's dormant."
      </p>
      <div class="year">
        for index, it in @entry.months {
          <div class="month">
            <MonthPreview species={@preview} month={it.month}/>
            <input
              inputmode="numeric"
              aria-label="Height in {it.month.label}"
              value={edit @entry.months[index].height}
            />
            <label>
              <input
                type="checkbox"
                aria-label="Flowers in {it.month.label}"
                checked={edit @entry.months[index].is_flowering}
              />
              {it.month.short()}
            </label>
          </div>
        }
      </div>
      if not @problem.is_empty() { <p class="alert danger" role="alert">{@problem}</p> }
      <footer>
        if number is some(known) and not plan.saved.uses_species(known) {
          <button type="button" class="ghost delete" on.click={delete(known)}>
            "Delete plant"
          </button>
        }
        <button type="button" on.click={panels.close_form()}>"Cancel"</button>
        <button class="primary">"Save plant"</button>
      </footer>
    </form>
  </dialog.AlertDialog>
  if @is_asking {
    <DiscardQuestion on.keep={@is_asking = false} on.discard={discard()}/>
  }
}

// Keep editing submits a form, since a click that changes the page clears any mistyped number.
// Escape is handled as a key, or the browser could send it to the plant's dialog too.
view DiscardQuestion(on.keep, on.discard) {
  <dialog.AlertDialog
    class="discard-question"
    aria-label="Discard your changes?"
    on.close={on.keep()}
    on.keydown.escape.prevent={on.keep()}
  >
    <form on.submit={on.keep()}>
      <h2>"Discard your changes?"</h2>
      <footer>
        <button autofocus>"Keep editing"</button>
        <button type="button" class="danger" on.click={on.discard()}>"Discard"</button>
      </footer>
    </form>
  </dialog.AlertDialog>
}

view Particulars(edit entry: Entry) {
  <div class="particulars">
    <label class="double">"Name" <input autofocus value={edit @entry.name}/></label>
    <label class="double">"Botanical name" <input value={edit @entry.latin}/></label>
    <label class="double">
      "Form"
      <select value={edit @entry.form}>
        for form in Form.all { <option value={form.name}>{form.label}</option> }
      </select>
    </label>
    <label>
      "Flowers"
      <select value={edit @entry.color}>
        for color in Color.all { <option value={color.name}>{color.label}</option> }
      </select>
    </label>
    <label>
      "Leaves"
      <select value={edit @entry.foliage}>
        for foliage in Foliage.all { <option value={foliage.name}>{foliage.label}</option> }
      </select>
    </label>
    <label>"Spread in cm" <input inputmode="numeric" value={edit @entry.spread}/></label>
    <label>
      "Years to full size" <input inputmode="numeric" value={edit @entry.years_to_mature}/>
    </label>
    <label class="double evergreen">
      <input type="checkbox" checked={edit @entry.is_evergreen}/>"Stays green in winter"
    </label>
  </div>
}

view MonthPreview(species: Species, month: Month) {
  live height = F64(max(species.tallest(), species.spread)) * 1.15
  live width = F64(species.spread) * 1.1

  <svg
    viewBox="{-@width / 2.0} {-@height} {@width} {@height}"
    preserveAspectRatio="xMidYMax meet"
    aria-hidden="true"
  >
    if not species.is_dormant(month) { <Drawing sprite={Sprite.full_grown(species, month)}/> }
  </svg>
}
