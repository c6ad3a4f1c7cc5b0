// The copper kettle, and the stream that it pours.
import gpu
import graphics { RenderPass }
import shading {
  Quad, Rgb, Rgba, Vec2, direction, mix, noise, smoothstep, sqrt, srgb, transparent, vec2, white,
}
import ./kitchen
import ./palette
import ./shapes { box, bump, coverage, paint, segment }
import ../physics/brew { Brew }
import ../physics/cone
import ../physics/kettle { Kettle }
import ../physics/stream { Drop }

const dark_copper = srgb(0x5c2410)
const copper = srgb(0xd9804a)
const copper_shine = srgb(0xffe2c0)

// The kettle is described upright, with the tip of its spout at (0, 0).
const body_x: F32 = 25
const full_tilt: F32 = 0.5

// `tip` is the end of the spout, about which the kettle turns.
data Pose { tip: Vec2, turn: Vec2 }

// The spout lifts as the kettle is righted, which keeps its base clear of the cone.
fn Pose.new(kettle: Kettle) -> Pose {
  tilt = smoothstep(0, 0.8, kettle.tilt)
  Pose {
    tip: kettle.spout - vec2(0, 1 - tilt) * mix(10, 4, kettle.force()),
    turn: direction(tilt * full_tilt),
  }
}

pub fn draw(edit pass: RenderPass, brew: Brew, blur: F32) {
  draw_stream(edit pass, brew, blur)

  pose = Pose(brew.kettle)
  fullness = F32(brew.ledger.kettle) / F32(brew.ledger.full_kettle)
  (from, to) = (pose.tip + vec2(-2, -26), pose.tip + vec2(48, 15))
  shapes.shade(edit pass, from, to, at => pose.color_at(at, fullness, blur))
}

fn Pose.color_at(self, at: Vec2, fullness: F32, blur: F32) -> Rgba {
  place = (at - @tip).rotate(@turn)
  var picture = transparent
  paint_neck(edit picture, place, blur)
  paint_handle(edit picture, place, blur)
  paint_body(edit picture, place, blur)
  paint_gauge(edit picture, place, fullness, blur)
  picture
}

fn metal(light: F32) -> Rgb {
  dark_copper
    .mix(copper, smoothstep(-0.1, 0.8, light))
    .mix(copper_shine, smoothstep(0.7, 1.4, light))
}

fn neck_point(t: F32) -> Vec2 {
  rest = 1 - t
  vec2(10, -7) * (3 * rest * rest * t)
    + vec2(3, 11) * (3 * rest * t * t)
    + vec2(17, 9.3) * t.powi(3)
}

fn paint_neck(edit picture: Rgba, at: Vec2, blur: F32) {
  var distance: F32 = 99, lit_distance: F32 = 99
  for k in 0..18 {
    t = F32(k) / 18
    (from, to) = (neck_point(t), neck_point(t + 1.0 / 18))
    distance = min(distance, segment(at, from, to) - mix(0.55, 1.1, t))
    lit_distance = min(lit_distance, segment(at + vec2(0.15, 0.35), from, to))
  }

  paint(edit picture, metal(1.15 - lit_distance * 0.95), coverage(distance, blur))
}

fn paint_handle(edit picture: Rgba, at: Vec2, blur: F32) {
  bracket = segment(at, vec2(31, 0), vec2(38.5, -1.5))
  paint(edit picture, metal(0.8 - bracket), coverage(bracket - 0.65, blur))
  grip = min(
    segment(at, vec2(39, -1.5), vec2(43.5, 8.5)),
    segment(at, vec2(24.4, -6.3), vec2(25.6, -6.3)),
  )
  paint(
    edit picture,
    kitchen.wood(vec2(at.y, at.x) * 2) * (2.2 - grip * grip * 0.7),
    coverage(grip - 1.45, blur),
  )
}

fn paint_body(edit picture: Rgba, at: Vec2, blur: F32) {
  around = (at.x - body_x) / (7.8 + at.y * 0.2)
  dents = noise(at * 0.9) - noise(at * 0.9 + 0.35)
  bent = around + dents * 0.16
  light = 0.18
    + bump(bent, -0.45, 0.6) * 0.55
    + bump(bent, -0.5, 0.13) * 0.65
    + bump(bent, 0.88, 0.1) * 0.3
  seams = 1 - bump(at.y, 10.8, 0.2) * 0.6 - bump(at.y, -2.9, 0.25) * 0.8
  lid = box(at, vec2(body_x, -3.2), vec2(5.6, 1.6), 1.4)
  body = box(vec2(around * 9, at.y), vec2(0, 4.6), vec2(9, 7.6), 1.4)
  paint(edit picture, metal(light * seams), coverage(min(lid, body), blur))
}

// A slot in the kettle's side shows how much water is left.
fn paint_gauge(edit picture: Rgba, at: Vec2, fullness: F32, blur: F32) {
  slot = box(at, vec2(27.5, 4), vec2(1, 5), 1)
  water = coverage(mix(9.2, -1, fullness) - at.y, blur)
  paint(edit picture, metal(0.9), coverage(slot - 0.3, blur))
  paint(edit picture, (dark_copper * 0.2).mix(palette.clear_water, water), coverage(slot, blur))
}

data Strand { from: Vec2, to: Vec2, radius: F32 }

// Joins each drop to the one behind it. The stream narrows as it speeds up.
fn strands(drops: [Drop]) -> List<Strand> {
  List.filled_by(drops.size, k => {
    drop = drops[k]
    is_joined = k + 1 < drops.size and drop.at.y - drops[k + 1].at.y < 6
    Strand {
      from: if is_joined { drops[k + 1].at } else { drop.at - drop.velocity },
      to: if k == 0 { drop.at + drop.velocity } else { drop.at },
      radius: 0.62 * sqrt(cone.to_cells(drop.tenth * 10) / (1.2 + drop.velocity.y * 0.7)),
    }
  })
}

// The stream's bright core is drawn after all of its body, so that no joints show.
fn draw_stream(edit pass: RenderPass, brew: Brew, blur: F32) {
  pieces = gpu.Buffer.of(strands(brew.stream.drops))
  draw_strands(edit pass, pieces, palette.clear_water * 0.7, 1, blur)
  draw_strands(edit pass, pieces, palette.clear_water.mix(white, 0.8), 0.35, blur)
}

fn draw_strands(
  edit pass: RenderPass,
  pieces: gpu.Buffer<Strand>,
  color: Rgb,
  width: F32,
  blur: F32,
) {
  pass.draw_quads(
    pieces,
    :alpha,
    strand => Quad.stroke(strand.from, strand.to, strand.radius + blur),
    (pixel, strand) => {
      distance = segment(pixel.position_2d(), strand.from, strand.to) - strand.radius * width
      color.with_alpha(coverage(distance, blur))
    },
  )
}
