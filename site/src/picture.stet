// Draws the world from far to near, and then adds the glow of the flips.
import browser
import gpu
import graphics { Frame, RenderPass, Texture }
import shading {
  Camera2d, Rgb, Vec2, black, direction, exp, smoothstep, transparent, vec2, white, rgb,
}
import ./curtain
import ./figure { Figure }
import ./forest
import ./hornet_figure { HornetFigure }
import ./lens { Blend }
import ./mote { Mote }
import ./paint
import ./scene { Scene, whole_nest }
import ./traffic
import ./tree
import ./wax
import ./world { World }

// The Energy lens dims the distance by this much, so that its colors stand out.
const dusky = rgb(0.05, 0.1, 0.2)

const glow_size = 200
const glow_samples = 20

// Turning by this much each time spreads samples evenly around a point.
const golden_angle: F32 = 2.39996

pub fn draw(
  canvas: HTMLCanvasElement,
  world: World,
  camera: Camera2d,
  blend: Blend,
  is_hunting: Bool,
) {
  var frame = Frame.new(canvas)
  scene = Scene.new(world.time(), camera, frame.height, blend)
  backdrop = draw_backdrop(edit frame, scene)
  sharp = frame.render_to_texture(frame.width, frame.height, transparent, (edit pass) => {
    pass.camera = camera
    pass.fill(pixel => pixel.sample(backdrop, pixel.uv).rgb() * white.mix(dusky, blend.energy))
    draw_tree(edit pass, F32(world.colony.honey) / F32(world.colony.capacity()), scene)
    draw_nest(edit pass, world, scene)
    draw_hornet(edit pass, world, scene)
    draw_motes(edit pass, world, scene, is_hunting)
  })

  // Blurring twice, the second time more widely, leaves no trace of the single samples.
  near_glow = blurred(edit frame, sharp, vec2(0.7, 0.7) / camera.size, 1.4)
  glow = blurred(edit frame, near_glow, vec2(2.6, 2.6) / camera.size, 0)
  frame.render_to_screen(black, (edit pass) => pass.fill(pixel => {
    vignette = 1 - (pixel.uv - vec2(0.5, 0.45)).length_squared() * 0.8
    light = pixel.sample(sharp, pixel.uv).rgb() + pixel.sample(glow, pixel.uv).rgb() * 0.7
    (light * vignette).map(film_curve)
  }))
}

// Half the resolution is cheaper, and leaves the distance a little out of focus.
fn draw_backdrop(edit frame: Frame, scene: Scene) -> Texture {
  (width, height) = (frame.width.ceil_div(2), frame.height.ceil_div(2))
  frame.render_to_texture(width, height, transparent, (edit pass) => {
    pass.camera = whole_nest(F32(width) / F32(height))
    pass.fill(pixel => forest.color_at(pixel.position_2d(), scene.hour, scene.time))
  })
}

fn draw_tree(edit pass: RenderPass, honey_share: F32, scene: Scene) {
  pass.draw_quads(
    gpu.Buffer.of(tree.leaves(scene.time)),
    :premultiplied,
    leaf => leaf.quad(),
    (pixel, leaf) => leaf.color_at(pixel.uv, scene),
  )
  pass.fill_with_alpha(:premultiplied, pixel => {
    paint.over(
      tree.wood_at(pixel.position_2d(), scene),
      wax.color_at(pixel.position_2d(), honey_share, scene),
    )
  })
}

fn draw_nest(edit pass: RenderPass, world: World, scene: Scene) {
  draw_bees(edit pass, curtain.figures(world, scene.blend.beneath) + traffic.figures(world), scene)
}

fn draw_hornet(edit pass: RenderPass, world: World, scene: Scene) {
  pass.draw_quads(
    gpu.Buffer.of([HornetFigure.of(world.hornet, scene.time)]),
    :premultiplied,
    hornet => hornet.quad(),
    (pixel, hornet) => hornet.color_at(pixel.position_2d(), scene),
  )
}

fn draw_motes(edit pass: RenderPass, world: World, scene: Scene, is_hunting: Bool) {
  ring: List<Mote> = if is_hunting { traffic.hold_ring(world) } else { [] }
  pass.draw_quads(
    gpu.Buffer.of(traffic.motes(world) + ring + mote.drifting(scene)),
    :add,
    speck => speck.quad(),
    (pixel, speck) => speck.color_at(pixel.position_2d(), scene.blur),
  )
}

// The corners of a quad's two triangles.
const corners = [vec2(-1, -1), vec2(1, -1), vec2(-1, 1), vec2(-1, 1), vec2(1, -1), vec2(1, 1)]

// draw_quads would make each bee an instance, and a GPU that's run in software takes three times
// as long over those. So the bees are one list of triangles.
fn draw_bees(edit pass: RenderPass, figures: [Figure], scene: Scene) {
  buffer = gpu.Buffer.of(figures)
  pass.draw(
    :triangles,
    figures.size * 6,
    1,
    :premultiplied,
    (vertex, _) => {
      figure = try buffer.items().get(vertex / 6)
      (quad, corner) = (figure.quad(), corners[vertex % 6])
      at = quad.center + quad.across * corner.x + quad.down * corner.y
      (scene.camera.project(at), (at, figure))
    },
    (_, (at, figure), _) => figure.color_at(at, scene),
  )
}

// A small, blurred copy of the light in a picture that's brighter than `floor`.
fn blurred(edit frame: Frame, source: Texture, radius: Vec2, floor: F32) -> Texture {
  frame.render_to_texture(glow_size, glow_size, transparent, (edit pass) => pass.fill(pixel => {
    var sum = black
    for k in 0..glow_samples {
      offset = direction(F32(k) * golden_angle) * ((F32(k) + 0.5) / glow_samples)
      color = pixel.sample(source, pixel.uv + offset * radius).rgb()
      sum += color * smoothstep(floor * 0.5, floor + 0.001, paint.brightness(color))
    }

    sum / glow_samples
  }))
}

// Deepens the shadows, and lets bright colors fade gently to white.
fn film_curve(amount: F32) -> F32 { (1 - exp(max(amount, 0) * -1.7)).pow(1.2) }
