// Keeps the page's world in step with the clock, and says when the panel's figures are due.
import shading { Camera2d }
import ./controls
import ./hunting
import ./playback { Playback }
import ./report { Report }
import ./world { World, step_seconds, steps_per_second }

// The seed is fixed, so that a test can run a twin of the page's world.
const world_seed = 1

const step_ms = 1000.0 / steps_per_second

// A world keeps this much of a step in hand, so that rounding can't lose a frame its step.
const spare_step = 0.25

// A frame makes up a tenth of a second at most, so a hidden tab's time is never made up.
const most_steps_per_frame = 6.0

// Figures that change on every frame can't be read.
const report_every_seconds: F32 = 0.5

pub type Simulation {
  pub readonly world: World,
  unspent_ms: F64 = spare_step * step_ms,
  next_report: F32 = 0,
  is_just_revived: Bool = false,
}

pub fn Simulation.new() -> Simulation { Simulation { world: World.new(world_seed) } }

// Does what Hunt and Revive have asked for since the last frame, even during a pause.
pub fn Simulation.take_requests(edit self) {
  if hunting.take_fresh_world() is some(fresh) { self = Simulation { world: fresh } }
  @is_just_revived = controls.take_revival()
  if @is_just_revived { @world.revive() }
}

// Steps are all the same length, and the time that's left over waits for the next frame.
pub fn Simulation.advance(edit self, elapsed_ms: F64, playback: Playback, camera: Camera2d) {
  // Paused time isn't saved up, and counts neither for the world nor for a hornet that's hovering.
  claim if playback != :playing {
    identical(self, old self) and controls.pass_time never called and hunting.step never called
  }

  if playback != :playing { return }
  @unspent_ms = min(@unspent_ms + elapsed_ms, (most_steps_per_frame + spare_step) * step_ms)
  while @unspent_ms >= step_ms {
    @step(camera)
    @unspent_ms -= step_ms
  }
}

fn Simulation.step(edit self, camera: Camera2d) {
  steering = controls.steering(camera)
  if hunting.stage is :watching {
    @world.step(steering)
  } else {
    hunting.step(edit @world, steering else panic("a hunt's helm always steers"))
  }

  controls.pass_time(step_seconds)
}

// It's none if the last figures will do. A pause's have to be exact, and a revival's have to show
// at once.
pub fn Simulation.take_report(edit self, playback: Playback) -> Report? {
  is_time = @world.time() >= @next_report
  if is_time { @next_report += report_every_seconds }
  if is_time or playback != :playing or @is_just_revived { Report.of(@world) } else { none }
}
