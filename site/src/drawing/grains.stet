// The grounds, drawn grain by grain. A grain takes its look from the part of the bed that it's in.
import gpu
import graphics { RenderPass }
import shading {
  Quad, Rgb, Rgba, Vec2, black, direction, mix, random, smoothstep, srgb, vec2, white,
}
import ./dripper
import ./field { Field, Patch }
import ./shapes { coverage }
import ./palette
import ./water_map
import ../lens { Fades }
import ../physics/cone
import ../physics/grind { Grind }

const dry = srgb(0x9a5f34)
const soaked = srgb(0x3c1f12)
const tired = srgb(0x6a4c40)
const bare = srgb(0xe4dcd2)

// `luck` is a random number from 0 to 1. The fields after it change with the brew.
pub data Grain {
  at: Vec2,
  full_radius: F32,
  luck: F32,
  radius: F32 = 0,
  color: Rgb = black,
  gloss: F32 = 0,
  relief: F32 = 0,
}

table spacing(grind: Grind) -> F32 {
  :fine   => 0.85
  :medium => 1.35
  :coarse => 2.1
}

// Grains fill the whole cone, but only show where the bed has grounds.
pub fn scatter(grind: Grind) -> gpu.Buffer<Grain> {
  gap = spacing(grind)
  across = (cone.columns / gap).to_int_clamped(1, 999)
  var grains = List<Grain>()
  for k in 0..across * across {
    (column, row) = (k % across, k / across)
    jitter = vec2(random(4 * k), random(4 * k + 1)) * 0.56 - 0.28
    at = (vec2(F32(column - across / 2) + F32(row % 2) / 2, F32(row) * 0.87) + jitter) * gap
    full_radius = gap * mix(0.36, 0.6, random(4 * k + 2).powi(2))
    if dripper.outside_paper(at) < -full_radius * 0.4 {
      grains.push(Grain { at, full_radius, luck: random(4 * k + 3) })
    }
  }

  grains.sort_by(grain => (grain.luck * 1000).to_int_clamped())
  gpu.Buffer.of(grains)
}

pub fn update(edit grains: gpu.Buffer<Grain>, field: Field, fades: Fades) {
  grains.each((_, edit grain) => {
    patch = field.patch_at(grain.at)

    // As the bed loosens, its grains go one by one.
    presence = smoothstep(0, 0.2, patch.packing - grain.luck * 0.7 - 0.08)
    grain.radius = grain.full_radius * presence * mix(1.18, 1.06, smoothstep(0.5, 1, patch.wetness))
    grain.color =
      natural_color(patch).mix(flavor_color(patch), fades.flavor) * mix(0.7, 1.3, grain.luck)
    grain.color = grain.color.mix(water_map.color(patch.water_seen), fades.map)
    grain.gloss = patch.wetness
    grain.relief = mix(0.62, 0.2, fades.map)
  })
}

// Grounds darken when they're wet, and then grow pale as they're washed bare.
fn natural_color(patch: Patch) -> Rgb {
  spent = 1 - (patch.sweet + patch.bitter) / 2
  wet = soaked
    .mix(tired, smoothstep(0.15, 0.55, spent))
    .mix(bare, smoothstep(0.5, 0.92, spent).powi(2))
  dry.mix(wet, smoothstep(0, 0.35, patch.wetness + spent))
}

// Shows the quickest flavor that the grounds still have much of, as if each were a coat of paint.
fn flavor_color(patch: Patch) -> Rgb {
  bare
      .mix(palette.bitter, smoothstep(0, 0.5, patch.bitter))
      .mix(palette.sweet, smoothstep(0.2, 0.6, patch.sweet))
      .mix(palette.sour, smoothstep(0.25, 0.9, patch.sour))
    * 0.75
}

pub fn draw(edit pass: RenderPass, grains: gpu.Buffer<Grain>, blur: F32) {
  pass.draw_quads(
    grains,
    :alpha,
    grain => Quad.square(grain.at, grain.radius * 1.5),
    (pixel, grain) => grain.color_at(pixel.position_2d(), blur),
  )
}

// A grain is a chip with five uneven sides, each of which slopes up to a flat face.
fn Grain.color_at(self, at: Vec2, blur: F32) -> Rgba {
  offset = (at - @at) / max(@radius, 0.001)
  var reach: F32 = 0, facing = Vec2.zero()
  for side in 0..5 {
    normal = direction(@luck * 400 + F32(side) * 1.257 + (@luck * 91 * F32(side + 1)).sin() * 0.3)
    if offset.dot(normal) > reach { (reach, facing) = (offset.dot(normal), normal) }
  }

  rounded = mix(reach, offset.length(), 0.25)
  light = facing.dot(vec2(-0.6, -0.8)) * smoothstep(0.3, 0.65, rounded)
  shine = white * (smoothstep(0.75, 1, light) * @gloss * @relief * 0.1)
  (@color * (1 + light * @relief) + shine).with_alpha(coverage((rounded - 0.95) * @radius, blur))
}
