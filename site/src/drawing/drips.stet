// The drops that fall from the cone into the mug.
import gpu
import graphics { RenderPass }
import shading { Quad, Rgb, Vec2, sqrt, vec2 }
import ./dripper
import ./mug
import ./palette
import ./shapes { coverage, segment }
import ../physics/spots { drip_stages }
import ../rules/cup { Cup }
import ../rules/ledger { Ledger }

pub data Drip { at: Vec2, length: F32, radius: F32, tint: Rgb }

pub fn falling(ledger: Ledger, cup: Cup) -> List<Drip> {
  var drips = List<Drip>()
  height = mug.surface_y(cup) - dripper.tip_y
  for stage in 0..drip_stages {
    water = spots.water_in(ledger, spots.drip(stage))
    if water == 0 { continue }
    progress = F32(stage) / (drip_stages - 1)
    drips.push(Drip {
      at: vec2(0, dripper.tip_y + height * progress * progress + 0.3),
      length: 0.01 + progress * height * 0.05,
      radius: 0.42 * sqrt(water),
      tint: palette.tint(ledger.spots[spots.drip(stage)].water),
    })
  }

  drips
}

pub fn draw(edit pass: RenderPass, drips: [Drip], blur: F32) {
  pass.draw_quads(
    gpu.Buffer.of(drips),
    :alpha,
    drip => Quad.square(drip.at, drip.length + drip.radius + blur),
    (pixel, drip) => {
      distance = segment(pixel.position_2d(), drip.at, drip.at - vec2(0, drip.length))
      drip.tint.with_alpha(coverage(distance - drip.radius, blur))
    },
  )
}
