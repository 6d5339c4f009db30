// A short guide to what can be done, behind a button.
import widgets/dialog

pub view Guide(on.close) {
  var is_open = false

  fn close() {
    @is_open = false
    on.close()
  }

  <button class="ghost" on.click={@is_open = true}>"Guide"</button>
  if @is_open {
    <dialog.Dialog aria-label="Guide" on.close={close()}>
      <h2>"Things to try"</h2>
      <ul class="tips">
        <Tip name="Hover over the nest.">
          "A few watchful bees flip, and their neighbors copy them in rings."
        </Tip>
        <Tip name="Dive for a moment, and back away.">
          "Hurried waves break, and often curl into spirals."
        </Tip>
        <Tip name="Keep diving at one edge.">
          "Tired bees trade places with the ones beneath. Once those are spent too, the patch goes gray."
        </Tip>
        <Tip name="Rob a forager.">
          "Dive at one with a pink bead of nectar as she dances on the gray patch. Anywhere else, a wave will drive you off."
        </Tip>
        <Tip name="Let go.">"The hornet raids by itself."</Tip>
      </ul>
      <p class="muted">
        "The arrow keys move the hornet too, and Space makes it dive. P, or the Pause button, stops the world and starts it again."
      </p>
      <div class="guide-exit">
        <button class="primary" on.click={close()}>"Back to the nest"</button>
      </div>
    </dialog.Dialog>
  }
}

view Tip(name: Str, children: view()) {
  <li><strong>{name}</strong>" " children()</li>
}
