import ./comb
import ./hornet { Steering }
import ./scene

test "a robbed forager's nectar is drawn at the hornet's jaws, until it has been drunk" {
  var world = World.new(1)
  while world.loads_stolen == 0 { world.step(none) }
  expect motes(world).any(mote => mote.at == world.hornet.jaws() and mote.radius > 0.5)

  for _ in 0..155 { world.step(none) }
  expect not motes(world).any(mote => mote.at == world.hornet.jaws())
}

test "each forager who has a load is drawn with one bead of nectar, and the others with none" {
  var world = World.new(1)
  while not world.foragers.any(forager => forager.errand is :leaving) { world.step(none) }
  laden = world.foragers.filter(forager => forager.errand is :returning | :dancing(_))
  beads = motes(world).filter(mote => mote.radius != 0.14)
  expect beads.size == laden.size
  for k, forager in laden {
    expect (beads[k].at - forager.at).length() < 1 and beads[k].color == nectar * forager.opacity()
  }
}

// How solidly a forager is drawn. Her seed tells her from the others.
fn opacity_of(forager: Forager, drawn: [Figure]) -> F32 {
  drawn.first_where(figure => figure.seed == forager.seed)?.opacity else 0
}

test "left alone for a minute, a wide or a tall window has no forager pop into view or out of it" {
  camera = scene.whole_nest(each(F32(1920) / 480, F32(400) / 1200))
  var world = World.new(1), appearances = 0, vanishings = 0
  for _ in 0..60 * 60 {
    before = figures(world)
    world.step(none)
    after = figures(world)
    for forager in world.foragers {
      on_screen = (forager.at - camera.top_left) / camera.size
      if not (0 < on_screen.x < 1 and 0 < on_screen.y < 1) { continue }
      change = opacity_of(forager, after) - opacity_of(forager, before)
      if change > 0.1 { appearances += 1 }
      if change < -0.1 { vanishings += 1 }
    }
  }

  expect (appearances, vanishings) == (0, 0)
}

// Some window shows any place, so this has no camera. The dive at one edge robs a few foragers.
test "wherever she is, a forager takes half a second to fade, and her bead fades with her" (
  seed: u16,
  is_hunted: Bool,
) {
  set_time_limit(2m)
  steering: Steering? = if is_hunted {
    Steering { target: vec2(-32, 22), is_diving: true }
  } else {
    none
  }

  var world = World.new(seed)
  for _ in 0..25 * 60 {
    before = figures(world)
    world.step(steering)
    (after, lights) = (figures(world), motes(world))
    for forager in world.foragers {
      opacity = opacity_of(forager, after)
      expect (opacity - opacity_of(forager, before)).abs() <= 1.0 / 30.0
      if comb.inset(forager.at) > -30 {
        expect opacity == 1
      } else if forager.is_laden() {
        expect lights.any(
          bead => (bead.at - forager.at).length() < 1 and bead.color == nectar * opacity
        )
      }
    }

    // Nor does she jump from one place to another.
    for was in before {
      expect after.all(figure => figure.seed != was.seed or (figure.at - was.at).length() < 1)
    }
  }
}

test "a ring fills round the forager who's held, and goes when she's freed or robbed" {
  var world = World.new(1), fills = List<Int>()
  while world.loads_stolen == 0 {
    world.step(none)
    ring = hold_ring(world)
    held = world.foragers.first_where(forager => forager.drained > 0) else {
      expect ring.is_empty()
      if world.loads_stolen == 0 { fills.clear() }
      continue
    }

    expect ring.size == 60 and ring.all(mote => ((mote.at - held.at).length() - 4.5).abs() < 0.01)
    fills.push(ring.count(mote => mote.color.r > mote.color.g))

    var freed = copy world
    freed.step(none, may_rob: false)
    expect hold_ring(freed).is_empty()
  }

  expect fills == fills.sorted() and fills[0] <= 2 and fills.last() is some(last) and last >= 58
}
