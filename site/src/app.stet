// The page, and where each of its parts goes.
import browser
import extra/zoomable/buttons
import ./card { Card }
import ./controls
import ./gauge { Gauge, HuntButton, Marks }
import ./guide { Guide, GuideButton }
import ./hunting
import ./panel { EnergyKey, LensPicker, Panel, PauseButton, ReviveButton }
import ./presses { is_by_key }
import ./screen

// The keys are heard here, so that they work wherever the focus is. A key that presses a button
// leaves the focus there.
view Page() {
  <main
    class="dark"
    on.keydown={controls.press_key(event)}
    on.keyup={controls.lift_key(event)}
    on.wheel={refuse_pinch(event)}
  >
    <div
      role="presentation"
      on.click={if not is_by_key(event) { controls.focus_nest() }}
      on.pointerdown={controls.catch_pinch_in_paused_hunt(event)}
    >
      <canvas
        id={controls.canvas_id}
        role="img"
        aria-label="A curtain of giant honeybees hangs from a branch. The arrow keys move a hornet over it, and Space makes it dive."
        tabindex="0"
        autofocus
        on.mount={screen.draw_on(element)}
        on.pointerdown={controls.press(event)}
        on.pointermove={controls.move(event)}
        on.pointerup={controls.lift(event)}
        on.mouseup={controls.lift_button(event)}
        on.lostpointercapture={controls.lose_pointer(event)}
        on.pointercancel={controls.leave(event)}
        on.pointerleave={controls.leave(event)}
        on.wheel={controls.turn_wheel(event)}
        on.blur={controls.lose_focus()}
      ></canvas>
      if screen.has_gpu == false {
        <p class="no-gpu">"This page needs WebGPU."</p>
      } else {
        <Overlay/>
      }
    </div>
  </main>
}

// All that lies over the picture.
view Overlay() {
  var is_guide_open = false

  fn open_guide() {
    @is_guide_open = true
    if hunting.stage is :hunting(_) { controls.pause() }
  }

  fn close_guide() {
    @is_guide_open = false
    controls.focus_nest()
  }

  if hunting.stage is :hunting(hunt) | :at_card(hunt, _)
      and screen.framing is some((hornet_at, camera)) {
    <Marks marks={hunt.marks} hornet_at={hornet_at} camera={camera}/>
  }
  <Panel
    report={screen.report}
    playback={controls.playback}
    is_watching={hunting.stage is :watching}
  >
    <ButtonRow class="buttons">
      <LensPicker chosen={controls.lens} on.choose={controls.choose_lens(value)}/>
      <PauseButton playback={controls.playback} on.press={controls.toggle_pause()}/>
      <GuideButton on.press={open_guide()}/>
    </ButtonRow>
  </Panel>
  <ButtonRow class="hunt-bar">
    match hunting.stage {
      :watching => <ReviveButton on.press={controls.ask_to_revive()}/>
      :hunting(hunt) | :at_card(hunt, _) => <Gauge tally={hunt.tally}/>
    }
    <HuntButton
      is_hunting={hunting.stage is :hunting(_)}
      on.start={controls.start_hunt()}
      on.give_up={controls.leave_hunt()}
    />
  </ButtonRow>
  if controls.lens == :energy { <EnergyKey/> }
  <ButtonRow class="zoom">
    <buttons.Buttons
      can_zoom_in={controls.magnified.scale < controls.closest_zoom}
      can_zoom_out={controls.magnified.scale > 1.0}
      on.zoom={controls.zoom_by(value)}
    />
  </ButtonRow>
  if hunting.stage is :at_card(hunt, is_new_best) {
    <Card
      tally={hunt.tally}
      best_tenths={hunting.best_tenths}
      is_new_best={is_new_best}
      on.again={controls.start_hunt()}
      on.watch={controls.leave_hunt()}
      on.pause={controls.toggle_pause()}
    />
  }
  if @is_guide_open { <Guide on.close={close_guide()}/> }
}

// Someone who has tabbed to a button expects Space to press it. A click or a tap leaves the focus
// where it is, since the nest would let go of a held Space if it lost that.
view ButtonRow(children: view(), ...div) {
  <div
    ...
    on.keydown={if event.key == " " { event.stop_propagation() }}
    on.mousedown={event.prevent_default()}
  >
    children()
  </div>
}

// A pinch on a trackpad arrives as the wheel with Ctrl. Like one with fingers, which style.css
// refuses, it would magnify the page.
fn refuse_pinch(event: PointerEvent) {
  if event.ctrl { event.prevent_default() }
}
