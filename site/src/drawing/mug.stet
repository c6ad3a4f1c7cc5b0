// A glass cup, with its layers drawn in the order in which they dripped.
import gpu
import graphics { RenderPass }
import shading {
  Rgb, Rgba, Vec2, abs, black, exp, fract, noise, sin, smoothstep, transparent, vec2, white,
}
import ./dripper { glass }
import ./kitchen
import ./palette
import ./shapes { box, bump, coverage, paint }
import ../rules/cup { Cup, gram }

// A mug is described with the middle of its base at (0, 0).
const half_width: F32 = 20
const height: F32 = 34
const base: F32 = 2.2
const rise_per_gram: F32 = 0.108

// The grams at which the glass is marked, from the bottom up. A mark ends at `marks_right`.
pub const marks = [50, 100, 150, 200, 250]
const marks_right: F32 = 14.1

// The cups on the counter are drawn at this scale.
pub const kept_scale: F32 = 0.29
pub const kept_height = height * kept_scale

// `ripple` is how much the surface is being stirred, from 0 to 1.
pub data Mug { foot: Vec2 = vec2(0, kitchen.counter_y), scale: F32 = 1, ripple: F32 = 0 }

fn depth_of(cup: Cup) -> F32 { F32(cup.contents.bulk) / gram * rise_per_gram }

// The y of the coffee's surface, in the mug that's under the cone.
pub fn surface_y(cup: Cup) -> F32 { kitchen.counter_y - base - depth_of(cup) }

fn mark_y(grams: Int) -> F32 { -base - F32(grams) * rise_per_gram }

// The right end of a mark, on the mug that's under the cone.
pub fn mark_end(grams: Int) -> Vec2 { vec2(marks_right, kitchen.counter_y + mark_y(grams)) }

pub fn Mug.draw(self, edit pass: RenderPass, cup: Cup, time: F32, world_blur: F32) {
  tints = gpu.Buffer.of(tint_of_each_gram(cup))
  (depth, blur, mug) = (depth_of(cup), world_blur / @scale, self)
  glow = palette.tint(cup.contents) * smoothstep(0, 12, depth)
  shapes.shade(edit pass, @foot + vec2(-30, -35) * @scale, @foot + vec2(48, 6) * @scale, place => {
    at = (place - mug.foot) / mug.scale
    var picture = transparent
    paint_shadow(edit picture, at, glow)
    paint_glass(edit picture, at, blur)

    rise = -at.y - base
    waves = sin(abs(at.x) * 1.3 - time * 9) * exp(-abs(at.x) * 0.12) * mug.ripple * 0.3
    grams = (rise + drift(at, depth - rise, time)) / rise_per_gram
    tint = tints.items()[grams.to_int_clamped(0, most_grams - 1)]
    filled = coverage(max(outside_bowl(at), rise + waves - depth), blur) * smoothstep(0, 0.1, depth)
    paint(edit picture, lit_coffee(at, tint * strata(grams), depth - rise - waves), filled)
    paint_gleams(edit picture, at, blur)
    picture
  })
}

const most_grams = 260

// The top layer's color goes on past the surface, so that the shader can look up any height.
fn tint_of_each_gram(cup: Cup) -> List<Rgb> {
  var tints = List<Rgb>(), bulk = 0, tint = black
  for layer in cup.layers {
    bulk += layer.bulk
    tint = palette.tint(layer)
    while tints.size * gram < bulk { tints.push(tint) }
  }

  while tints.size < most_grams { tints.push(tint) }
  tints
}

// The layers wander a little, and sag under the drip.
fn drift(at: Vec2, under: F32, time: F32) -> F32 {
  wander = noise(vec2(at.x * 0.11 + time * 0.12, at.y * 0.16)) - 0.5
  (wander * 1.3 + bump(at.x, 0, 5) * exp(-under * 0.18) * 1.8) * smoothstep(0, 2, under)
}

fn outside_bowl(at: Vec2) -> F32 {
  box(at, vec2(0, -base - height), vec2(half_width, height), 5)
}

// Every ten grams make a band, which lightens toward its top.
fn strata(grams: F32) -> F32 {
  0.86 + 0.2 * fract(grams / 10) * smoothstep(1, 0.88, fract(grams / 10))
}

fn lit_coffee(at: Vec2, tint: Rgb, under: F32) -> Rgb {
  light = 0.5 + 0.5 * bump(at.x, -3, 17)
  (tint * light).mix(white, bump(under, 0, 0.3) * 0.45)
}

// Light comes through the coffee, and colors the middle of the mug's shadow.
fn paint_shadow(edit picture: Rgba, at: Vec2, glow: Rgb) {
  paint(
    edit picture,
    black,
    smoothstep(1, 0.4, ((at - vec2(8, 0.6)) / vec2(36, 3.6)).length()) * 0.7,
  )
  paint(
    edit picture,
    glow,
    smoothstep(1, 0, ((at - vec2(13, 1.5)) / vec2(22, 1.8)).length()) * 0.45,
  )
}

fn paint_glass(edit picture: Rgba, at: Vec2, blur: F32) {
  outer = box(at, vec2(0, -height), vec2(half_width + 1.1, height), 4.5)
  handle = max(abs(box(at, vec2(21, -18), vec2(10.5, 9), 7)) - 1.3, -outer)
  solid = min(max(max(outer, -outside_bowl(at)), -at.y - height), handle)
  paint(edit picture, glass, coverage(max(outer, -at.y - height), blur) * 0.025)
  paint(edit picture, glass, coverage(solid, blur) * (0.07 + smoothstep(-0.45, 0, solid) * 0.4))
}

fn paint_gleams(edit picture: Rgba, at: Vec2, blur: F32) {
  upright = smoothstep(-3, -9, at.y) * smoothstep(-height, 5 - height, at.y)
  streaks = bump(at.x, -16, 1) * 0.22 + bump(at.x, -13.4, 0.3) * 0.14 + bump(at.x, 17.6, 0.5) * 0.1
  paint(edit picture, white, streaks * upright)
  for grams in marks {
    line = box(at, vec2(marks_right - 1.6, mark_y(grams)), vec2(1.6, 0.1), 0.1)
    paint(edit picture, white, coverage(line, blur) * 0.45)
  }
}
