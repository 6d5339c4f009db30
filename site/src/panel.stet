// The words and figures along the bottom of the window.
import widgets/tooltips
import ./lens { Lens }
import ./playback { Playback }
import ./report { Report }

pub view Panel(report: Report?, playback: Playback, is_watching: Bool, children: view()) {
  <footer class="panel" class.hunting={not is_watching}>
    <div class="story">
      <div class="title"><h1>"The Shimmering Curtain"</h1></div>
      if report is some(latest) { <p class="news">{latest.news.caption}</p> }
      if not is_watching {
        <p class="hint goal">"Steal 6 loads before your strength runs out."</p>
      } else if playback == :playing {
        <p class="hint for-mouse">
          "Move the hornet with the pointer, hold to dive, and scroll to look closer."
        </p>
        <p class="hint for-touch">
          "Touch the nest to send the hornet, hold to dive, and pinch to look closer."
        </p>
      }
      <p class="notice" role="status">
        if playback == :paused { "Paused. You can still look closer, or change the view." }
        if playback == :waiting { "Paused, because the waves flash. Play starts them." }
      </p>
    </div>
    if report is some(latest) {
      <dl class="figures">
        <Figure name="Honey" amount="{latest.honey_percent}%"/>
        <Figure name="Bees" amount={latest.bees.with_commas()}/>
        <Figure name="Tired" amount={latest.tired.with_commas()}/>
        <Figure name="Trades" amount={latest.trades.with_commas()}/>
        <Figure name="Loads home" amount={latest.delivered.with_commas()}/>
        <Figure name="Stolen" amount={latest.stolen.with_commas()}/>
      </dl>
    }
    children()
  </footer>
}

view Figure(name: Str, amount: Str) {
  <div><dt>{name}</dt><dd>{amount}</dd></div>
}

pub view PauseButton(playback: Playback, on.press) {
  <button class="pause" on.click={on.press()}>
    if playback == :playing { "Pause" } else { "Play" }
  </button>
}

pub view ReviveButton(on.press) {
  <button class="revive" on.click={on.press()}>
    <span>"Revive"</span>
  </button>
}

pub view LensPicker(chosen: Lens, on.choose: Lens) {
  <div class="segmented" role="group" aria-label="View">
    for lens in Lens.all {
      <button aria-pressed={chosen == lens} data-tip={lens.explanation} on.click={on.choose(lens)}>
        {lens.label}
      </button>
    }
  </div>
  <tooltips.Tooltips/>
}

pub view EnergyKey() {
  <div class="key" role="img" aria-label="Key: {Lens.energy.explanation}">
    <span>"Spent"</span>
    <div class="scale"></div>
    <span>"Rested"</span>
  </div>
}
