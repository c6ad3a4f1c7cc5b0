// Shapes are cut out by distance: each function says how far a point is outside its shape, which is
// negative inside.
import gpu
import graphics { RenderPass }
import shading { Quad, Rgb, Rgba, Vec2, abs, exp, saturate, vec2 }

pub fn box(at: Vec2, center: Vec2, half_size: Vec2, corner: F32) -> F32 {
  out = (at - center).map(abs) - half_size + corner
  vec2(max(out.x, 0), max(out.y, 0)).length() + min(max(out.x, out.y), 0) - corner
}

pub fn segment(at: Vec2, from: Vec2, to: Vec2) -> F32 {
  span = to - from
  (at - from - span * saturate((at - from).dot(span) / max(span.length_squared(), 0.0001))).length()
}

// How much of a pixel a shape covers. `blur` is the width of a pixel, in the world's units.
pub fn coverage(distance: F32, blur: F32) -> F32 { saturate(0.5 - distance / blur) }

// A soft peak of 1 where x is at the center.
pub fn bump(x: F32, center: F32, width: F32) -> F32 { exp(-((x - center) / width).powi(2)) }

// Lays a coat of color over a premultiplied one.
pub fn paint(edit picture: Rgba, color: Rgb, opacity: F32) {
  picture = picture.mix(color.opaque(), saturate(opacity))
}

// Shades a rectangle of the world with premultiplied colors.
pub inline fn shade(edit pass: RenderPass, from: Vec2, to: Vec2, color: pure fn(Vec2) -> Rgba) {
  pass.draw_quads(
    gpu.Buffer.of([Quad.rectangle((from + to) / 2, to - from, 0)]),
    :premultiplied,
    quad => quad,
    (pixel, _) => color(pixel.position_2d()),
  )
}
