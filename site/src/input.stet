// The parts of the page that hear the keys and the pointer, and pass them on to the controls.
import browser
import ./controls
import ./presses { is_by_key }
import ./screen

// The keys are heard here, so that they work wherever the focus is. A click sends the focus back to
// the nest, but a key that presses a button leaves it there.
pub view Listener(children: view()) {
  <main
    class="dark"
    on.keydown={controls.press_key(event)}
    on.keyup={controls.lift_key(event)}
    on.wheel={refuse_pinch(event)}
  >
    <div
      role="presentation"
      on.click={if not is_by_key(event) { controls.focus_nest() }}
      on.pointerdown={controls.catch_pinch_in_paused_hunt(event)}
    >
      children()
    </div>
  </main>
}

// A pinch on a trackpad arrives as the wheel with Ctrl. Like one with fingers, which style.css
// refuses, it would magnify the page.
fn refuse_pinch(event: PointerEvent) {
  if event.ctrl { event.prevent_default() }
}

pub view Canvas() {
  <canvas
    id={controls.canvas_id}
    role="img"
    aria-label="A curtain of giant honeybees hangs from a branch. The arrow keys move a hornet over it, and Space makes it dive."
    tabindex="0"
    autofocus
    on.mount={screen.draw_on(element)}
    on.pointerdown={controls.press(event)}
    on.pointermove={controls.move(event)}
    on.pointerup={controls.lift(event)}
    on.mouseup={controls.lift_button(event)}
    on.lostpointercapture={controls.lose_pointer(event)}
    on.pointercancel={controls.leave(event)}
    on.pointerleave={controls.leave(event)}
    on.wheel={controls.turn_wheel(event)}
    on.blur={controls.lose_focus()}
  ></canvas>
}

// Someone who has tabbed to a button expects Space to press it. A click or a tap leaves the focus
// where it is, since the nest would let go of a held Space if it lost that.
pub view ButtonRow(children: view(), ...div) {
  <div
    ...
    on.keydown={if event.key == " " { event.stop_propagation() }}
    on.mousedown={event.prevent_default()}
  >
    children()
  </div>
}
