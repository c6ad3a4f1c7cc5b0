// The glass cone and its paper, cut down the middle, and the wooden collar that holds them.
import graphics { RenderPass }
import shading {
  Rgb, Rgba, Vec2, abs, mix, noise, sin, smoothstep, sqrt, srgb, transparent, vec2, white,
}
import ./kitchen
import ./shapes { box, bump, coverage, paint }
import ../physics/cone

pub const glass = srgb(0xbfe6ea)
const paper = srgb(0xeadfc8)
const paper_shadow = srgb(0x8f8068)

// The cone is cut off here, to let the coffee out.
pub const tip_y: F32 = 57.5

// How far a point is outside the inner face of the paper, whose tip is rounded.
pub fn outside_paper(at: Vec2) -> F32 {
  (sqrt(at.x * at.x + 7) - cone.half_width(at.y)) / sqrt(1 + cone.taper * cone.taper)
}

pub fn draw(edit pass: RenderPass, blur: F32) {
  shapes.shade(edit pass, vec2(-55, -4), vec2(55, 60), at => {
    var picture = transparent
    paint_collar(edit picture, at, blur)
    paint_glass(edit picture, at, blur)
    paint(edit picture, paper_at(at), coverage(max(outside_paper(at) - 0.7, -2 - at.y), blur))
    picture
  })
}

fn paint_collar(edit picture: Rgba, at: Vec2, blur: F32) {
  plate = min(box(at, vec2(0, 52.6), vec2(29, 1.4), 1), box(at, vec2(0, 50), vec2(17, 2.4), 1.2))
  light = 1.5 + bump(at.y, 47.9, 0.5) + bump(at.y, 51.5, 0.4) - smoothstep(52.8, 54.2, at.y)
  paint(
    edit picture,
    kitchen.wood(at * 2) * light * 1.3,
    coverage(max(plate, 3 - outside_paper(at)), blur),
  )
}

fn paint_glass(edit picture: Rgba, at: Vec2, blur: F32) {
  out = outside_paper(at)
  ends = max(0.5 - at.y, at.y - tip_y)
  lip = (vec2(abs(at.x), at.y) - vec2(50.9, 0.7)).length() - 1.1
  wall = min(max(abs(out - 2.4) - 0.8, ends), lip)
  gleam = bump(at.y, if at.x < 0 { 14 } else { 30 }, 11)
  paint(edit picture, glass, coverage(max(out - 2.4, ends), blur) * 0.04)
  paint(
    edit picture,
    glass.mix(white, gleam),
    coverage(wall, blur) * (0.08 + gleam * 0.1 + smoothstep(-0.45, 0, wall) * (0.3 + gleam * 0.6)),
  )
}

// The far half of the paper is shaded as a hollow, with the glass's ribs showing through it.
fn paper_at(at: Vec2) -> Rgb {
  around = at.x / max(cone.half_width(at.y), 1)
  ribs = sin((around + around.powi(3) * 0.45) * 24 + at.y * 0.16) * 0.05
  fibers = noise(at * vec2(1.2, 3.5)) * 0.07
  light = 0.3 + bump(around, 0.35, 0.85) * 0.62 + ribs + fibers - at.y * 0.012
  paper_shadow.mix(paper, mix(light, 1, smoothstep(-0.2, 0.1, outside_paper(at))))
}
