// The button that starts a hunt, and the gauge that shows how it's going.
import icons { Icon }
import ./tally { Tally, full_strength, loads_to_win }

pub view HuntButton(is_hunting: Bool, on.press) {
  <button class="hunt" class.primary={not is_hunting} on.click={on.press()}>
    if is_hunting { "Give up" } else { "Hunt" }
  </button>
}

pub view Gauge(tally: Tally) {
  <div class="gauge" class.low={tally.is_low()} role="group" aria-label="The hunt">
    <span class="strength">
      if tally.is_low() {
        <Icon name={icons.triangle_alert}/>
        "Low "
      } else {
        "Strength "
      }
      <b>"{tally.points_left()}"</b>
    </span>
    <span class="loads">"{loads_of(tally)}"<span class="noun">" loads"</span></span>
    <span class="time" role="timer">{seconds_of(tally.tenths())}</span>
    <div
      class="meter"
      role="meter"
      aria-label="Strength"
      aria-valuemin="0"
      aria-valuemax="100"
      aria-valuenow={tally.points_left()}
    >
      <div style.width="{F64(tally.strength) * 100.0 / F64(full_strength)}%"></div>
    </div>
  </div>
}

pub fn loads_of(tally: Tally) -> Text { "{tally.loads} of {loads_to_win}" }

pub fn seconds_of(tenths: Int) -> Text { "{tenths / 10}.{tenths % 10} s" }
