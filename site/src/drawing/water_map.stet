// The bed as a map of where the water went: dry land, shallows and deeps, with rivers across them.
import gpu
import graphics { RenderPass }
import shading { Quad, Rgb, Vec2, floor, fract, mix, random, smoothstep, sqrt, srgb, white }
import ./shapes { coverage, segment }
import ../physics/brew { Brew }
import ../physics/rivers

// style.css has the same colors, for the legend.
const land = srgb(0xd9a05e)
const shore = srgb(0xd5e6a8)
const shallows = srgb(0x38b5a6)
const deeps = srgb(0x1f62b8)
const abyss = srgb(0x1a1a66)

// `water_seen` is in cells. An even pour takes about 60 of them through each cell.
pub fn color(water_seen: F32) -> Rgb {
  depth = terraced(sqrt(max(water_seen, 0)) / 1.5) * 1.5
  land
    .mix(shore, smoothstep(0, 0.3, water_seen))
    .mix(shallows, smoothstep(0, 6.5, depth))
    .mix(deeps, smoothstep(6, 10.5, depth))
    .mix(abyss, smoothstep(10, 16, depth))
}

// Levels a slope into steps, which read as a map's contours.
fn terraced(height: F32) -> F32 { floor(height) + smoothstep(0.45, 0.55, fract(height)) }

// `mile` says how far along its river a reach is, for the glints that travel down it.
data Reach { from: Vec2, to: Vec2, mile: F32 }

fn reaches(brew: Brew) -> List<Reach> {
  var all = List<Reach>()
  for number, river in rivers.trace_all(brew) {
    for k in 2..river.size by 2 {
      all.push(Reach { from: river[k - 2], to: river[k], mile: F32(k) / 40 + random(number) })
    }
  }

  all
}

pub fn draw_rivers(edit pass: RenderPass, brew: Brew, fade: F32, time: F32, blur: F32) {
  pass.draw_quads(
    gpu.Buffer.of(reaches(brew)),
    :max,
    reach => Quad.stroke(reach.from, reach.to, 0.3 + blur),
    (pixel, reach) => {
      glint = (1 - fract(reach.mile + time * 0.4)).powi(3)
      distance = segment(pixel.position_2d(), reach.from, reach.to) - mix(0.06, 0.17, glint)
      (shore.mix(white, 0.7) * (coverage(distance, blur) * mix(0.65, 1, glint) * fade)).opaque()
    },
  )
}
