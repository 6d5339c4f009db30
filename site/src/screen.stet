// Brings the world up to date on each frame, draws it, and keeps what the page says about it.
import browser
import gpu
import graphics
import shading { Camera2d, Vec2 }
import ./controls
import ./hunting
import ./lens { Blend }
import ./picture
import ./report { Report }
import ./simulation { Simulation }

var canvas: HTMLCanvasElement? = none

// It's none while the browser is being asked for one.
pub var has_gpu: Bool? = none
pub var report: Report? = none

// Where a hunt's last frame had the hornet, and what it showed.
pub var framing: (Vec2, Camera2d)? = none

pub fn draw_on(element: HTMLCanvasElement) { @canvas = element }

// A browser may take its GPU away, as after a long sleep, and then have none for a while.
task find_gpu {
  loop {
    @has_gpu = await gpu.start()
    if @has_gpu == true {
      await gpu.lost()
      @has_gpu = none
    }

    await sleep(2s)
  }
}

// The world keeps nothing on the GPU, so it just waits while there's none.
task play {
  run while @canvas is some(canvas)

  var simulation = Simulation.new(), blend = Blend {}
  var last_frame = await Window.next_frame()
  loop {
    now = await Window.next_frame()
    elapsed_ms = now - replace(edit last_frame, now)
    if @has_gpu != true { continue }

    camera = fit_to_window(canvas)
    simulation.take_requests()
    simulation.advance(elapsed_ms, controls.playback, camera)
    hunting.finish_if_over()
    blend.approach(controls.lens, F32(elapsed_ms / 1000.0))
    show(canvas, edit simulation, camera, blend)
  }
}

// Gives the canvas as many pixels as it covers, and returns what it then shows.
fn fit_to_window(element: HTMLCanvasElement) -> Camera2d {
  graphics.resize_to_display(element)
  controls.camera(F64(element.width), F64(element.height))
}

fn show(element: HTMLCanvasElement, edit simulation: Simulation, camera: Camera2d, blend: Blend) {
  picture.draw(element, simulation.world, camera, blend, hunting.stage is :hunting(_))
  if hunting.stage is not :watching { @framing = (simulation.world.hornet.at, camera) }
  if simulation.take_report(controls.playback) is some(latest) { @report = latest }
}
