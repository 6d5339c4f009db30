// The card that gives a hunt's result.
import browser
import widgets/dialog
import ./gauge { loads_of, seconds_of }
import ./playback { is_pause_key }
import ./presses { Presses }
import ./tally { Cost, Tally }

// The card comes up under the hunter's hands, so its heading takes the focus in place of a button.
pub view Card(tally: Tally, best_tenths: Int?, is_new_best: Bool, on.again, on.watch, on.pause) {
  var heard = Presses.unasked(window.performance.now())
  live is_won = tally.outcome() == :won

  // A button that took the focus from an ignored press would take the hunter's Space too.
  fn keep_focus(event: PointerEvent) {
    if not @heard.is_pointer_heeded { event.prevent_default() }
  }

  // No key leaves a dialog, and the waves still have to stop for P.
  fn press_key(event: KeyEvent) {
    @heard.hear_key(event)
    if is_pause_key(event) { on.pause() }
  }

  <dialog.AlertDialog
    class="result"
    aria-labelledby="verdict"
    aria-describedby="account"
    on.close={on.watch()}
    on.pointerdown={@heard.hear_pointer(event)}
    on.mousedown={keep_focus(event)}
    on.keydown={press_key(event)}
  >
    <h2 id="verdict" tabindex="-1" autofocus>
      if @is_won { "The hunt is won" } else { "The hunt is lost" }
    </h2>
    <div id="account">
      <p class="score">"{loads_of(tally)} loads in {seconds_of(tally.tenths())}"</p>
      if is_new_best {
        <p class="best beaten">"A new best: {seconds_of(tally.tenths())}"</p>
      } else if best_tenths is some(fastest) {
        <p class="best">"Best win: {seconds_of(fastest)}"</p>
      }
      <div class="spent">
        <p class="muted">"Strength spent on"</p>
        <dl>
          for cost in Cost.all {
            <div><dt>{cost.label}</dt><dd>"{tally.points_spent(cost)}"</dd></div>
          }
        </dl>
      </div>
      if not @is_won { <p class="advice">{tally.greatest_cost().advice}</p> }
    </div>
    <div class="choices">
      <button class="primary" on.click={if @heard.is_meant(event) { on.again() }}>
        "Hunt again"
      </button>
      <button on.click={if @heard.is_meant(event) { on.watch() }}>
        "Just watch"
      </button>
    </div>
  </dialog.AlertDialog>
}
