// The button that starts a hunt, and the gauge and the marks that show how it's going.
import icons { Icon }
import shading { Camera2d, Vec2, vec2 }
import ./mark { Mark }
import ./tally { Tally, full_strength, loads_to_win }

// A mark is this many gaps to one side of the hornet's middle.
const clearance: F32 = 6

pub view HuntButton(is_hunting: Bool, on.start, on.give_up) {
  <button
    class="hunt"
    class.primary={not is_hunting}
    on.click={if is_hunting { on.give_up() } else { on.start() }}
  >
    <span>
      if is_hunting { "Give up" } else { "Hunt" }
    </span>
  </button>
}

pub view Gauge(tally: Tally) {
  <div class="gauge" class.low={tally.is_low()} role="group" aria-label="The hunt">
    <span class="strength">
      if tally.is_low() {
        <Icon name={icons.triangle_alert}/>
        "Low "
      } else {
        "Strength "
      }
      <b>"{tally.points_left()}"</b>
    </span>
    <span class="loads">"{loads_of(tally)}"<span class="noun">" loads"</span></span>
    <span class="time" role="timer">{seconds_of(tally.tenths())}</span>
    <div
      class="meter"
      role="meter"
      aria-label="Strength"
      aria-valuemin="0"
      aria-valuemax="100"
      aria-valuenow={tally.points_left()}
    >
      <div style.width="{F64(tally.strength) * 100.0 / F64(full_strength)}%"></div>
    </div>
  </div>
}

// Gains go to the left and costs to the right, and each rises as it ages. It stays in the window,
// even when the hornet is outside it.
pub view Marks(marks: [Mark], hornet_at: Vec2, camera: Camera2d) {
  <div class="marks" aria-hidden="true">
    for k, mark in marks key k {
      beside = hornet_at + vec2(if mark.is_gain { -clearance } else { clearance }, 0)
      percent = (beside - camera.top_left) / camera.size * 100
      <span
        class={if mark.is_gain { "gain" } else { "cost" }}
        style.left="clamp(3rem, {percent.x}%, 100% - 2rem)"
        style.top="clamp(4rem, {percent.y}%, 100% - 1rem)"
        style.margin-top="{mark.life() * -4}rem"
        style.opacity={min((1 - mark.life()) * 4, 1)}
      >
        if mark.is_gain { "+{mark.points}" } else { "−{mark.points}" }
      </span>
    }
  </div>
}

pub fn loads_of(tally: Tally) -> Text { "{tally.loads} of {loads_to_win}" }

pub fn seconds_of(tenths: Int) -> Text { "{tenths / 10}.{tenths % 10} s" }
