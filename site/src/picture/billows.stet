// A texture of lumps on lumps, like a cauliflower's, which gives each puff of ash its shape.
import graphics { Texture }
import shading { Vec2, Vec3, floor, modulo, rgb, transparent, vec2, vec3 }
import ./patterns { random_in_square }

// Red is the height, from about -0.5 to 0.5. Green and blue say which way the surface leans.
pub fn new() -> Texture {
  graphics.create_texture_by_drawing(256, 256, transparent, (edit pass) => pass.fill(pixel => {
    sum = lumps(pixel.uv, 5) * 0.55 + lumps(pixel.uv, 12) * 0.3 + lumps(pixel.uv, 29) * 0.15
    rgb(sum.x, sum.y, sum.z)
  }))
}

// There are `count` lumps each way, and they wrap round at the edges.
fn lumps(uv: Vec2, count: F32) -> Vec3 {
  at = uv * count
  var from_nearest = vec2(9, 9)
  for k in 0..9 {
    square = at.map(floor) + vec2(F32(k % 3) - 1, F32(k / 3) - 1)
    wrapped = square.map(side => modulo(side + 0.5, count))
    offset = at - square - vec2(random_in_square(wrapped, 4), random_in_square(wrapped, 5))
    if offset.length_squared() < from_nearest.length_squared() { from_nearest = offset }
  }

  vec3(0.35 - from_nearest.length_squared() * 1.5, from_nearest.x * 2, from_nearest.y * 2)
}
