// The top of the page: the view, with the controls for where and when it's seen.
import icons { Icon }
import extra/zoomable { Zoomable }
import ../rules/display { Display }
import ../rules/garden { Setting }
import ../state/plan
import ../state/viewing
import ./scene { Scene }
import ./timeline { Timeline }

pub view Outlook() {
  <section class="outlook" aria-label="View">
    <div class="picture" data-setting={viewing.spot.setting.name}>
      <Zoomable label="View of the bed" fills={true} most={4.0}><Scene/></Zoomable>
      <div class="caption">
        <h2>"{viewing.month.label}, year {viewing.year}"</h2>
        <p id="tally">{describe_display(viewing.display)}</p>
      </div>
      <div class="spots segmented" role="group" aria-label="Look from">
        for index, spot in plan.garden.spots key index {
          <button
            class="small"
            aria-pressed={index == viewing.spot_index}
            on.click={viewing.look_from(index)}
          >
            <SettingIcon setting={spot.setting}/>{spot.name}
          </button>
        }
      </div>
      <label class="marks">
        <input
          type="checkbox"
          checked={viewing.marks_hidden}
          on.change={viewing.mark_hidden(checked)}
        />
        "Ring hidden flowers"
      </label>
    </div>
    <Timeline/>
  </section>
}

fn describe_display(display: Display) -> Text {
  if display.seen + display.hidden == 0 { return "Nothing in bloom" }
  seen = "{display.seen.with_noun("flower", "flowers")} in view"
  if display.hidden == 0 { seen } else { "{seen}, {display.hidden} hidden" }
}

pub view SettingIcon(setting: Setting) {
  match setting {
    :path => <Icon name={icons.footprints}/>
    :window => <Icon name={icons.grid_2x2}/>
    :seat => <Icon name={icons.armchair}/>
  }
}
