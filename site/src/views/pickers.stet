// The controls for where and in which year the bed is seen.
import icons { Icon }
import ../rules/garden { Setting }
import ../rules/species { last_year }
import ../state/plan
import ../state/viewing

pub view SpotPicker(...div) {
  <div class="spots segmented" role="group" aria-label="Look from" ...>
    for index, spot in plan.shown.spots key index {
      <button
        class="small"
        aria-pressed={index == viewing.spot_index}
        on.click={viewing.look_from(index)}
      >
        <SettingIcon setting={spot.setting}/>{spot.name}
      </button>
    }
  </div>
}

pub view SettingIcon(setting: Setting) {
  match setting {
    :path => <Icon name={icons.footprints}/>
    :window => <Icon name={icons.grid_2x2}/>
    :seat => <Icon name={icons.armchair}/>
  }
}

pub view YearPicker() {
  <label class="year">
    "Year {viewing.year}"
    <input
      type="range"
      aria-label="Year"
      min="1"
      max={last_year}
      value={viewing.year}
      on.input={viewing.show_year(value)}
    />
  </label>
}
