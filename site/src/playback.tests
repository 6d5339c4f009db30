import random
import shading { Rgb, vec2 }
import test_tabs { BrowserTab, css, wait }
import ./helm { Helm }
import ./reading { figures, figures_of, first_figures, flash_warning, is_guide_open, is_paused }
import ./scene
import ./viewing {
  color_near, color_of, has_hornet, is_amber, look, look_away, open_world, point_at, scattered,
}
import ./world { World }

with test_tabs

// Pixels from all over the window: the nest, the sky, the leaves and the forest.
fn picture(tab: BrowserTab) -> List<Rgb> {
  look(tab)
  pixels = List.filled_by(
    150,
    k => color_of(tab, vec2(0, 27) + scattered(vec2(0, 0), 1, k, 150) * vec2(64, 40)),
  )
  look_away(tab)
  pixels
}

fn is_flash(color: Rgb) -> Bool { color.r > 235 and color.g > 190 and color.b < color.g * 0.8 }

test "a pause freezes a wave, and Play goes on as if there had been none" {
  set_time_limit(6m)
  tab = open_world()
  wait(9s)
  tab.press("p")
  wait(1s)
  frozen = (picture(tab), figures(tab))
  expect is_paused(tab) and frozen.0.count(is_flash) > 2
  wait(29s)
  expect (picture(tab), figures(tab)) == frozen

  tab.press("p")
  wait(11s)
  resumed = (picture(tab), figures(tab))
  expect not is_paused(tab) and resumed.0 != frozen.0 and resumed.1 != frozen.1
  tab.close()

  unbroken = open_world()
  wait(20s)
  expect (picture(unbroken), figures(unbroken)) == resumed
}

test "P pauses once however long it's held, and not with Ctrl, Alt or Meta" {
  set_time_limit(6m)
  tab = open_world()
  for chord in ["ctrl+p", "alt+p", "meta+p"] {
    tab.press(chord)
    expect not is_paused(tab)
  }

  tab.key_down("p")
  for _ in 0..3 {
    tab.key_repeat("p")
    expect is_paused(tab)
  }

  tab.key_up("p")
  expect is_paused(tab)
  tab.press("shift+p")
  expect not is_paused(tab)
}

type Act = toggle | tap_left | tap_down | hold_space | lift_space | wait_briefly | wait_long

const camera = scene.whole_nest(1.6)

// A world and its controls, which know nothing of pauses.
data Twin { world: World, helm: Helm }

fn Twin.run(edit self, tenths: Int) {
  for _ in 0..tenths * 6 {
    @world.step(@helm.steering(camera))
    @helm.pass_time(1.0 / 60.0)
  }
}

// Does the same to the page and to a twin, which is spared the time for which the page is paused.
// It begins with a dive, after which the figures change in almost every tick.
fn expect_like_twin(acts: [Act]) {
  tab = open_world()
  var twin = Twin { world: World.new(1), helm: Helm.for_watching() }
  var is_playing = true
  var is_held = false
  for act in [Act.hold_space, :wait_long] + acts {
    match act {
      :toggle => {
        tab.press("p")
        is_playing = not is_playing
      }
      :tap_left => {
        tab.press("left")
        _ = twin.helm.press_key(KeyEvent { key: "ArrowLeft" }, camera)
      }
      :tap_down => {
        tab.press("down")
        _ = twin.helm.press_key(KeyEvent { key: "ArrowDown" }, camera)
      }
      :hold_space => {
        if replace(edit is_held, true) { tab.key_repeat("space") } else { tab.key_down("space") }
        _ = twin.helm.press_key(KeyEvent { key: " " }, camera)
      }
      :lift_space => {
        if replace(edit is_held, false) { tab.key_up("space") }
        twin.helm.lift_key(KeyEvent { key: " " })
      }
      :wait_briefly | :wait_long => {
        tenths = if act == :wait_long { 61 } else { 1 }
        wait(100ms * tenths)
        if is_playing { twin.run(tenths) }
      }
    }
  }

  if is_playing { tab.press("p") }
  wait(100ms)
  expect figures(tab) == figures_of(twin.world)
}

test "a pause's figures are those of the moment shown" {
  set_time_limit(6m)
  expect_like_twin(List.filled(each(0, 2), Act.wait_briefly))
}

// A run takes seconds, so this has a few long ones in place of a parameter's 200.
test "however pauses and keys are mixed, the world is as it would have been without the pauses" {
  set_time_limit(6m)
  var rng = random.new(each(0..4))
  expect_like_twin(List.filled_by(30, _ => Act.all[rng.below(Act.all.size)]))
}

test "after Play the hornet goes where the keys now send it, and dives only if Space is still held" {
  set_time_limit(6m)
  during: List<Act> = each([], [:lift_space], [:tap_left, :tap_left, :tap_down])
  expect_like_twin([Act.toggle] + during + [Act.wait_long, :toggle, :wait_long])
}

test "paused time doesn't count toward the 15 seconds for which a hornet hovers" {
  set_time_limit(6m)
  tab = open_world()
  tab.press("left")
  wait(10s)
  tab.press("p")
  wait(60s)
  tab.press("p")
  wait(4900ms)
  expect tab.has_text(css(".news"), "flip at the hornet")
  wait(1600ms)
  expect tab.has_text(css(".news"), "has backed off")
}

test "during a pause the pointer doesn't move the hornet, which follows it after Play" {
  set_time_limit(6m)
  tab = open_world()
  (left, right) = (vec2(-50, 40), vec2(50, 40))
  point_at(tab, right)
  wait(2s)
  tab.press("p")
  frozen = picture(tab)
  point_at(tab, left)
  wait(2s)
  expect picture(tab) == frozen and has_hornet(tab, right) and not has_hornet(tab, left)

  tab.press("p")
  wait(2s)
  look(tab)
  expect has_hornet(tab, left) and not has_hornet(tab, right)
}

test "the views, zooming, the Guide and resizing all work during a pause, and none ends it" {
  set_time_limit(6m)
  tab = open_world()
  wait(9s)
  tab.click("Pause")
  frozen = (picture(tab), figures(tab))
  tab.click("Energy")
  tab.click("Zoom in")
  tab.click("Zoom in")
  tab.click("Guide")
  expect is_guide_open(tab)
  tab.click("Back to the nest")
  wait(500ms)
  look(tab)

  // This was sky before the zoom.
  bees = color_near(tab, vec2(-50, 20), radius: 4)
  expect bees.g > bees.r + 30 and bees.g > bees.b + 10
  expect is_paused(tab) and figures(tab) == frozen.1

  look_away(tab)
  tab.resize(300, 500)
  tab.click("Beneath")
  wait(500ms)
  tab.resize(480, 300)
  tab.click("Show all")
  tab.click("Curtain")
  wait(500ms)
  expect is_paused(tab) and (picture(tab), figures(tab)) == frozen
}

test "with reduced motion the page opens paused, and after Play it's anyone else's world" {
  set_time_limit(6m)
  tab = open_world(wants_less_motion: true)
  wait(30s)
  expect is_paused(tab) and tab.is_visible(flash_warning)
  expect figures(tab) == first_figures
  expect not picture(tab).any(is_flash) and is_amber(color_near(tab, vec2(0, 25)))

  tab.click("Play")
  wait(9s)
  played = (picture(tab), figures(tab))
  expect not is_paused(tab) and not tab.is_visible(flash_warning) and played.0.any(is_flash)
  tab.close()

  other = open_world()
  wait(9s)
  expect not is_paused(other) and (picture(other), figures(other)) == played
}

test "with reduced motion, no other control starts the waves" {
  set_time_limit(6m)
  tab = open_world(wants_less_motion: true)
  point_at(tab, vec2(0, 25))
  tab.pointer_down()
  tab.pointer_up()
  for key in ["left", "space", "enter", "escape", "ctrl+p"] { tab.press(key) }
  for button in ["Energy", "Zoom in", "Show all", "Curtain", "Guide", "Back to the nest"] {
    tab.click(button)
  }

  tab.lose_gpu(missing_for: 1s)
  wait(5s)
  expect tab.is_visible(flash_warning) and tab.has_text(css(".news"), "All is quiet")
  expect not picture(tab).any(is_flash) and is_amber(color_near(tab, vec2(0, 25)))
}
