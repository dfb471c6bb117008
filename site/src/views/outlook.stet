// The top of the page: the view, with the controls for where and when it's seen.
import extra/zoomable { Zoomable }
import ../rules/display { Display }
import ../state/viewing
import ./pickers { SpotPicker }
import ./scene { Markings, Scene }
import ./timeline { Timeline }

pub view Outlook() {
  <section id="outlook" class="outlook" aria-label="View">
    <div class="picture" data-setting={viewing.spot.setting.name}>
      <Zoomable label="View of the bed" fills={true} most={4.0}>
        <Scene id="scene" month={viewing.month} sightings={viewing.sightings}><Markings/></Scene>
      </Zoomable>
      <div class="caption">
        <h2>"{viewing.month.label}, year {viewing.year}"</h2>
        <p id="tally">{describe_display(viewing.display)}</p>
      </div>
      <SpotPicker class="corner"/>
      <label class="marks">
        <input
          type="checkbox"
          checked={viewing.marks_hidden}
          on.change={viewing.mark_hidden(checked)}
        />
        "Ring hidden flowers"
      </label>
    </div>
    <Timeline/>
  </section>
}

fn describe_display(display: Display) -> Text {
  if display.seen + display.hidden == 0 { return "Nothing in bloom" }
  seen = "{display.seen.with_noun("flower", "flowers")} in view"
  if display.hidden == 0 { seen } else { "{seen}, {display.hidden} hidden" }
}
