// A short guide to what can be done, and the button that opens it.
import widgets/dialog
import ./presses { Presses }

pub view GuideButton(on.press) {
  <button class="ghost" on.click={on.press()}>"Guide"</button>
}

pub view Guide(on.close) {
  var heard = Presses.asked_for()

  <dialog.Dialog
    aria-label="Guide"
    on.close={on.close()}
    on.keydown={@heard.hear_key(event)}
    on.pointerdown={@heard.hear_pointer(event)}
  >
    <h2>"Things to try"</h2>
    <ul class="tips">
      <Tip name="Hover over the nest.">
        "A few watchful bees flip, and their neighbors copy them in rings."
      </Tip>
      <Tip name="Dive for a moment, and back away.">
        "Hurried waves break, and often curl into spirals."
      </Tip>
      <Tip name="Keep diving at one edge.">
        "Tired bees trade places with the ones beneath. Once those are spent too, the patch goes gray."
      </Tip>
      <Tip name="Rob a forager.">
        "Dive at one with a pink bead of nectar as she dances on the gray patch. Anywhere else, a wave will drive you off."
      </Tip>
      <Tip name="Let go.">"Outside a hunt, the hornet raids by itself."</Tip>
    </ul>
    <h3>"The hunt"</h3>
    <ul class="rules">
      <Tip name="Steal six loads.">
        "Press Hunt, and take them before the hornet's 100 strength runs out. Each gives back 25, up to 100."
      </Tip>
      <Tip name="Count the cost.">
        "Flying costs 1 a second, and diving 5 a second more. Each wave that knocks you back costs 2."
      </Tip>
      <Tip name="Feint.">
        "Hover at one edge, so that the bees there tire themselves out. Follow a dancer, and dive only between waves, until the ring round her fills."
      </Tip>
    </ul>
    <p class="muted">
      "The arrow keys move the hornet too, and Space makes it dive. P, or the Pause button, stops the world and starts it again. Outside a hunt, R, or the Revive button, gives the bees their energy back at once, for as long as the honey lasts."
    </p>
    <div class="guide-exit">
      <button class="primary" on.click={if @heard.is_meant(event) { on.close() }}>
        "Back to the nest"
      </button>
    </div>
  </dialog.Dialog>
}

view Tip(name: Str, children: view()) {
  <li><strong>{name}</strong>" " children()</li>
}
