// The page, and where each of its parts goes.
import extra/zoomable/buttons
import ./card { Card }
import ./controls
import ./gauge { Gauge, HuntButton, Marks }
import ./guide { Guide, GuideButton }
import ./hunting
import ./input { ButtonRow, Canvas, Listener }
import ./panel { EnergyKey, LensPicker, Panel, PauseButton, ReviveButton }
import ./screen

view Page() {
  <Listener>
    <Canvas/>
    if screen.has_gpu == false {
      <p class="no-gpu">"This page needs WebGPU."</p>
    } else {
      <Overlay/>
    }
  </Listener>
}

// All that lies over the picture.
view Overlay() {
  var is_guide_open = false

  fn open_guide() {
    @is_guide_open = true
    if hunting.stage is :hunting(_) { controls.pause() }
  }

  fn close_guide() {
    @is_guide_open = false
    controls.focus_nest()
  }

  if hunting.stage is :hunting(hunt) | :at_card(hunt, _)
      and screen.framing is some((hornet_at, camera)) {
    <Marks marks={hunt.marks} hornet_at={hornet_at} camera={camera}/>
  }
  <Panel
    report={screen.report}
    playback={controls.playback}
    is_watching={hunting.stage is :watching}
  >
    <ButtonRow class="buttons">
      <LensPicker chosen={controls.lens} on.choose={controls.choose_lens(value)}/>
      <PauseButton playback={controls.playback} on.press={controls.toggle_pause()}/>
      <GuideButton on.press={open_guide()}/>
    </ButtonRow>
  </Panel>
  <ButtonRow class="hunt-bar">
    match hunting.stage {
      :watching => <ReviveButton on.press={controls.ask_to_revive()}/>
      :hunting(hunt) | :at_card(hunt, _) => <Gauge tally={hunt.tally}/>
    }
    <HuntButton
      is_hunting={hunting.stage is :hunting(_)}
      on.start={controls.start_hunt()}
      on.give_up={controls.leave_hunt()}
    />
  </ButtonRow>
  if controls.lens == :energy { <EnergyKey/> }
  <ButtonRow class="zoom">
    <buttons.Buttons
      can_zoom_in={controls.magnified.scale < controls.closest_zoom}
      can_zoom_out={controls.magnified.scale > 1.0}
      on.zoom={controls.zoom_by(value)}
    />
  </ButtonRow>
  if hunting.stage is :at_card(hunt, is_new_best) {
    <Card
      tally={hunt.tally}
      best_tenths={hunting.best_tenths}
      is_new_best={is_new_best}
      on.again={controls.start_hunt()}
      on.watch={controls.leave_hunt()}
      on.pause={controls.toggle_pause()}
    />
  }
  if @is_guide_open { <Guide on.close={close_guide()}/> }
}
