// The page: it passes input to the world, steps it 60 times a second, and draws it on each frame.
import browser
import gpu
import graphics
import extra/zoomable/buttons
import ./controls
import ./guide { Guide }
import ./lens { Blend, Lens }
import ./panel { LensPicker, Panel }
import ./picture
import ./report { Report }
import ./scene
import ./world { World, step_seconds }

// The seed is fixed, so that a test can run a twin of the page's world.
const world_seed = 1
const report_every_ms = 500.0
const step_ms = 1000.0 / world.steps_per_second

var screen: HTMLCanvasElement? = none
var has_gpu: Bool? = none
var report: Report? = none
var chosen_lens = Lens.curtain

// A browser may take its GPU away, as after a long sleep, and then have none for a while.
task find_gpu {
  loop {
    @has_gpu = await gpu.start()
    if @has_gpu == true {
      await gpu.lost()
      @has_gpu = none
    }

    await sleep(2s)
  }
}

// The world keeps nothing on the GPU, so it just waits while there's none.
task play {
  run while @screen is some(canvas)

  var world = World.new(world_seed), blend = Blend {}
  var last_frame = await Window.next_frame(), unspent_ms = step_ms / 4.0, next_report = 0.0
  loop {
    now = await Window.next_frame()
    elapsed_ms = now - replace(edit last_frame, now)
    if @has_gpu != true { continue }

    graphics.resize_to_display(canvas)
    camera =
      controls.camera(scene.whole_nest(F32(max(canvas.width, 1)) / F32(max(canvas.height, 1))))

    // Steps are all the same length. A hidden tab gets no frames, so the gap is limited.
    unspent_ms = min(unspent_ms + elapsed_ms, 6.25 * step_ms)
    while unspent_ms >= step_ms {
      world.step(controls.steering(camera))
      controls.pass_time(step_seconds)
      unspent_ms -= step_ms
    }

    blend.approach(@chosen_lens, F32(elapsed_ms / 1000.0))
    picture.draw(canvas, world, camera, blend)
    if now >= next_report {
      (@report, next_report) = (Report.of(world), now + report_every_ms)
    }
  }
}

// The keys are heard here, so that they work wherever the focus is. A click that's made by a key
// has a count of 0, and leaves the focus on its button.
view Page() {
  <main class="dark" on.keydown={controls.press_key(event)} on.keyup={controls.lift_key(event)}>
    <div role="presentation" on.click={if event.click_count > 0 { controls.focus_nest() }}>
      <canvas
        id={controls.canvas_id}
        role="img"
        aria-label="A curtain of giant honeybees hangs from a branch. The arrow keys move a hornet over it, and Space makes it dive."
        tabindex="0"
        autofocus
        on.mount={@screen = element}
        on.pointerdown={controls.press(event)}
        on.pointermove={controls.move(event)}
        on.pointerup={controls.lift(event)}
        on.mouseup={controls.lift_button(event)}
        on.lostpointercapture={controls.lose_pointer(event)}
        on.pointercancel={controls.leave(event)}
        on.pointerleave={controls.leave(event)}
        on.wheel={controls.turn_wheel(event)}
        on.blur={controls.lose_focus()}
      ></canvas>
      if @has_gpu == false {
        <p class="no-gpu">"This page needs WebGPU."</p>
      } else {
        <Panel report={@report}>
          <div class="buttons" on.keydown={keep_space(event)}>
            <LensPicker chosen={edit @chosen_lens}/>
            <Guide on.close={controls.focus_nest()}/>
          </div>
        </Panel>
        <div class="zoom" on.keydown={keep_space(event)}>
          <buttons.Buttons
            can_zoom_in={controls.magnified.scale < controls.closest_zoom}
            can_zoom_out={controls.magnified.scale > 1.0}
            on.zoom={controls.zoom_by(value)}
          />
        </div>
      }
    </div>
  </main>
}

// Someone who has tabbed to a button expects Space to press it.
fn keep_space(event: KeyEvent) {
  if event.key == " " { event.stop_propagation() }
}
