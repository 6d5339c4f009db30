// What all the shaders share in one frame.
import shading { Camera2d, vec2 }
import ./daylight { Daylight }
import ./lens { Blend }

// `blur` is about half of a pixel, in the world's units, which is how far an edge should fade.
pub data Scene { time: F32, camera: Camera2d, blur: F32, hour: Daylight, blend: Blend }

pub fn Scene.new(time: F32, camera: Camera2d, pixels_high: Int, blend: Blend) -> Scene {
  Scene {
    time,
    camera,
    blur: camera.size.y / F32(pixels_high) * 0.6,
    hour: Daylight.at(time),
    blend,
  }
}

// The smallest view with this width over height that shows the whole nest.
pub fn whole_nest(aspect: F32) -> Camera2d {
  size = vec2(aspect, 1) * max(82, 94 / aspect)
  Camera2d { top_left: vec2(0, 27) - size / 2, size }
}
