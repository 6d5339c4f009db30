// The page: it passes input to the world, steps it 60 times a second, and draws it on each frame.
import browser
import gpu
import graphics
import shading { Camera2d, Vec2 }
import extra/zoomable/buttons
import ./card { Card }
import ./controls
import ./gauge { Gauge, HuntButton, Marks }
import ./guide { Guide, GuideButton }
import ./hunting
import ./lens { Blend, Lens }
import ./panel { EnergyKey, LensPicker, Panel, PauseButton, ReviveButton }
import ./picture
import ./playback { Playback }
import ./presses { is_by_key }
import ./report { Report }
import ./world { World, step_seconds }

// The seed is fixed, so that a test can run a twin of the page's world.
const world_seed = 1
const report_every_seconds: F32 = 0.5
const step_ms = 1000.0 / world.steps_per_second

// A world starts with a little time in hand, so that rounding can't lose a frame its step.
const head_start_ms = step_ms / 4.0

var screen: HTMLCanvasElement? = none
var has_gpu: Bool? = none
var report: Report? = none
var chosen_lens = Lens.curtain

// Where a hunt's last frame had the hornet, and what it showed.
var framing: (Vec2, Camera2d)? = none

// A browser may take its GPU away, as after a long sleep, and then have none for a while.
task find_gpu {
  loop {
    @has_gpu = await gpu.start()
    if @has_gpu == true {
      await gpu.lost()
      @has_gpu = none
    }

    await sleep(2s)
  }
}

// The world keeps nothing on the GPU, so it just waits while there's none.
task play {
  run while @screen is some(canvas)

  var world = World.new(world_seed), blend = Blend {}
  var last_frame = await Window.next_frame(), unspent_ms = head_start_ms
  var next_report: F32 = 0
  loop {
    now = await Window.next_frame()
    elapsed_ms = now - replace(edit last_frame, now)
    if @has_gpu != true { continue }

    if hunting.take_fresh_world() is some(fresh) {
      (world, unspent_ms, next_report) = (fresh, head_start_ms, 0)
    }

    is_reviving = controls.take_revival()
    if is_reviving { world.revive() }

    graphics.resize_to_display(canvas)
    camera = controls.camera(F64(canvas.width), F64(canvas.height))
    advance(edit world, edit unspent_ms, elapsed_ms, controls.playback, camera)
    hunting.finish_if_over()
    blend.approach(@chosen_lens, F32(elapsed_ms / 1000.0))
    picture.draw(canvas, world, camera, blend, hunting.stage is :hunting(_))
    if hunting.stage is not :watching { @framing = (world.hornet.at, camera) }

    // Figures that change on every frame can't be read, but a pause's have to be exact, and a
    // revival's have to show at once.
    if world.time() >= next_report {
      @report = Report.of(world)
      next_report += report_every_seconds
    } else if controls.playback != :playing or is_reviving {
      @report = Report.of(world)
    }
  }
}

// Steps are all the same length. A hidden tab gets no frames, so the gap is limited.
fn advance(
  edit world: World,
  edit unspent_ms: F64,
  elapsed_ms: F64,
  playback: Playback,
  camera: Camera2d,
) {
  // Paused time isn't saved up, and counts neither for the world nor for a hornet that's hovering.
  claim if playback != :playing {
    identical(world, old world)
      and identical(unspent_ms, old unspent_ms)
      and controls.pass_time never called
      and hunting.step never called
  }

  if playback != :playing { return }
  unspent_ms = min(unspent_ms + elapsed_ms, 6.25 * step_ms)
  while unspent_ms >= step_ms {
    steering = controls.steering(camera)
    if hunting.stage is :watching {
      world.step(steering)
    } else {
      hunting.step(edit world, steering else panic("a hunt's helm always steers"))
    }

    controls.pass_time(step_seconds)
    unspent_ms -= step_ms
  }
}

// The keys are heard here, so that they work wherever the focus is. A key that presses a button
// leaves the focus there.
view Page() {
  <main
    class="dark"
    on.keydown={controls.press_key(event)}
    on.keyup={controls.lift_key(event)}
    on.wheel={refuse_pinch(event)}
  >
    <div
      role="presentation"
      on.click={if not is_by_key(event) { controls.focus_nest() }}
      on.pointerdown={controls.catch_pinch_in_paused_hunt(event)}
    >
      <canvas
        id={controls.canvas_id}
        role="img"
        aria-label="A curtain of giant honeybees hangs from a branch. The arrow keys move a hornet over it, and Space makes it dive."
        tabindex="0"
        autofocus
        on.mount={@screen = element}
        on.pointerdown={controls.press(event)}
        on.pointermove={controls.move(event)}
        on.pointerup={controls.lift(event)}
        on.mouseup={controls.lift_button(event)}
        on.lostpointercapture={controls.lose_pointer(event)}
        on.pointercancel={controls.leave(event)}
        on.pointerleave={controls.leave(event)}
        on.wheel={controls.turn_wheel(event)}
        on.blur={controls.lose_focus()}
      ></canvas>
      if @has_gpu == false {
        <p class="no-gpu">"This page needs WebGPU."</p>
      } else {
        <Overlay/>
      }
    </div>
  </main>
}

// All that lies over the picture.
view Overlay() {
  var is_guide_open = false

  fn open_guide() {
    @is_guide_open = true
    if hunting.stage is :hunting(_) { controls.pause() }
  }

  fn close_guide() {
    @is_guide_open = false
    controls.focus_nest()
  }

  if hunting.stage is :hunting(hunt) | :at_card(hunt, _) and @framing is some((hornet_at, camera)) {
    <Marks marks={hunt.marks} hornet_at={hornet_at} camera={camera}/>
  }
  <Panel report={@report} playback={controls.playback} is_watching={hunting.stage is :watching}>
    <ButtonRow class="buttons">
      <LensPicker chosen={edit @chosen_lens}/>
      <PauseButton playback={controls.playback} on.press={controls.toggle_pause()}/>
      <GuideButton on.press={open_guide()}/>
    </ButtonRow>
  </Panel>
  <ButtonRow class="hunt-bar">
    match hunting.stage {
      :watching => <ReviveButton on.press={controls.ask_to_revive()}/>
      :hunting(hunt) | :at_card(hunt, _) => <Gauge tally={hunt.tally}/>
    }
    <HuntButton
      is_hunting={hunting.stage is :hunting(_)}
      on.start={controls.start_hunt()}
      on.give_up={controls.leave_hunt()}
    />
  </ButtonRow>
  if @chosen_lens == :energy { <EnergyKey/> }
  <ButtonRow class="zoom">
    <buttons.Buttons
      can_zoom_in={controls.magnified.scale < controls.closest_zoom}
      can_zoom_out={controls.magnified.scale > 1.0}
      on.zoom={controls.zoom_by(value)}
    />
  </ButtonRow>
  if hunting.stage is :at_card(hunt, is_new_best) {
    <Card
      tally={hunt.tally}
      best_tenths={hunting.best_tenths}
      is_new_best={is_new_best}
      on.again={controls.start_hunt()}
      on.watch={controls.leave_hunt()}
      on.pause={controls.toggle_pause()}
    />
  }
  if @is_guide_open { <Guide on.close={close_guide()}/> }
}

// Someone who has tabbed to a button expects Space to press it. A click or a tap leaves the focus
// where it is, since the nest would let go of a held Space if it lost that.
view ButtonRow(children: view(), ...div) {
  <div
    ...
    on.keydown={if event.key == " " { event.stop_propagation() }}
    on.mousedown={event.prevent_default()}
  >
    children()
  </div>
}

// A pinch on a trackpad arrives as the wheel with Ctrl. Like one with fingers, which style.css
// refuses, it would magnify the page.
fn refuse_pinch(event: PointerEvent) {
  if event.ctrl { event.prevent_default() }
}
