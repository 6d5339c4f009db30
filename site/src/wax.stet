// The comb itself, which the curtain all but hides.
import shading { Rgba, Vec2, rgb, smoothstep }
import ./comb
import ./paint { layer }
import ./scene { Scene }

pub fn color_at(at: Vec2, scene: Scene) -> Rgba {
  inside = min(comb.inset(at) - 0.2, at.y - comb.top(at.x) + 1)
  layer(rgb(0.03, 0.012, 0.004), smoothstep(-scene.blur, scene.blur, inside))
}
