// The page: it passes input to the world, steps it 60 times a second, and draws it on each frame.
import browser
import gpu
import graphics
import shading { Vec2, vec2 }
import ./hornet { Steering }
import ./lens { Blend, Lens }
import ./panel { LensPicker, Panel }
import ./picture
import ./report { Report }
import ./scene
import ./world { World }

const first_seed = 1
const report_every_ms = 500.0
const step_ms = 1000.0 / world.steps_per_second

var screen: HTMLCanvasElement? = none
var has_gpu: Bool? = none

var report: Report? = none
var chosen_lens = Lens.curtain
var pointer: Pointer? = none

// `at` runs from (0, 0) to (1, 1) across the window.
data Pointer { at: Vec2, is_pressed: Bool }

fn follow(event: PointerEvent, is_pressed: Bool) {
  at = vec2(F32(event.x / max(event.width, 1.0)), F32(event.y / max(event.height, 1.0)))
  @pointer = Pointer { at, is_pressed }
}

// A browser may take its GPU away, as after a long sleep, and then have none for a while.
task find_gpu {
  loop {
    @has_gpu = await gpu.start()
    if @has_gpu == true {
      await gpu.lost()
      @has_gpu = none
    }

    await sleep(2s)
  }
}

// The world keeps nothing on the GPU, so it just waits while there's none.
task play {
  run while @screen is some(canvas)

  var world = World.new(first_seed), blend = Blend {}
  var last_frame = await Window.next_frame(), unspent_ms = step_ms / 4.0, next_report = 0.0
  loop {
    now = await Window.next_frame()
    elapsed_ms = now - replace(edit last_frame, now)
    if @has_gpu != true { continue }

    graphics.resize_to_display(canvas)
    camera = scene.whole_nest(F32(max(canvas.width, 1)) / F32(max(canvas.height, 1)))

    // Steps are all the same length. A hidden tab gets no frames, so the gap is limited.
    unspent_ms = min(unspent_ms + elapsed_ms, 6.25 * step_ms)
    while unspent_ms >= step_ms {
      world.step(@pointer.map(seen => Steering {
        target: camera.top_left + seen.at * camera.size,
        is_diving: seen.is_pressed,
      }))

      unspent_ms -= step_ms
    }

    blend.approach(@chosen_lens, F32(elapsed_ms / 1000.0))
    picture.draw(canvas, world, camera, blend)
    if now >= next_report {
      (@report, next_report) = (Report.of(world), now + report_every_ms)
    }
  }
}

view Page() {
  <main class="dark">
    <canvas
      role="img"
      aria-label="A curtain of giant honeybees hangs from a branch."
      on.mount={@screen = element}
      on.pointerdown={follow(event, true)}
      on.pointermove={follow(event, @pointer?.is_pressed == true)}
      on.pointerup={follow(event, false)}
      on.pointercancel={@pointer = none}
      on.pointerleave={@pointer = none}
    ></canvas>
    if @has_gpu == false {
      <p class="no-gpu">"This page needs WebGPU."</p>
    } else {
      <Panel report={@report}><LensPicker chosen={edit @chosen_lens}/></Panel>
    }
  </main>
}
