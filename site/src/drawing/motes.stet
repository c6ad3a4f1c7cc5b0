// Specks that ride the current, so that it can be seen. Half are glints in the water, and half are
// dust. They move on the GPU, and only follow the brew, without affecting it.
import gpu
import graphics { RenderPass }
import shading { Quad, Rgba, Vec2, random, saturate, smoothstep, transparent, vec2, white }
import ./dripper
import ./field { Field, Patch }
import ./palette
import ./shapes { coverage, segment }
import ../physics/bed

// A mote goes back home after this many steps.
const lifetime: F32 = 70

pub data Mote {
  home: Vec2,
  at: Vec2,
  age: F32,
  luck: F32,
  is_dust: Bool,
  tail: Vec2 = Vec2.zero(),
  color: Rgba = transparent,
}

pub fn scatter() -> gpu.Buffer<Mote> {
  motes = List.filled_by(8000, k => {
    home = vec2(random(4 * k) * 76 - 38, bed.fresh_top - 2 + random(4 * k + 1) * 44)
    Mote {
      home,
      at: home,
      age: random(4 * k + 2) * lifetime,
      luck: random(4 * k + 3),
      is_dust: k % 2 == 0,
    }
  })

  gpu.Buffer.of(motes.filter(mote => dripper.outside_paper(mote.home) < 0))
}

pub fn update(edit motes: gpu.Buffer<Mote>, field: Field, steps: F32, visibility: F32) {
  motes.each((_, edit mote) => {
    mote.age += steps
    if mote.age >= lifetime { (mote.age, mote.at) = (mote.age - lifetime, mote.home) }

    // The water only has the gaps to move through, so it's faster than the flow of a whole cell.
    patch = field.patch_at(mote.at)
    velocity = patch.flow * 2
    mote.at += velocity * steps
    mote.tail = velocity * (if mote.is_dust { -1 } else { -9 }) / (1 + velocity.length() * 3)

    life = smoothstep(0, 10, mote.age) * smoothstep(lifetime, lifetime - 15, mote.age)
    inside = smoothstep(0, -0.5, dripper.outside_paper(mote.at))
    mote.color = mote.color_in(patch) * (life * inside * visibility)
  })
}

// The faster the water is, the more glints show, and the dustier it is, the more dust.
fn Mote.color_in(self, patch: Patch) -> Rgba {
  if @is_dust {
    return palette.dust.opaque() * saturate((patch.dust - @luck) * 8)
  }

  patch.tint.mix(white, 0.55).opaque()
    * (0.85 * saturate((patch.flow.length() * 9 - @luck - 0.02) * 12))
}

pub fn draw(edit pass: RenderPass, motes: gpu.Buffer<Mote>, blur: F32) {
  pass.draw_quads(
    motes,
    :premultiplied,
    mote => Quad.square(
      mote.at + mote.tail / 2,
      if mote.color.a > 0 { mote.tail.length() / 2 + 0.2 + blur } else { 0 },
    ),
    (pixel, mote) => {
      radius: F32 = if mote.is_dust { 0.17 } else { 0.075 }
      mote.color
        * coverage(segment(pixel.position_2d(), mote.at, mote.at + mote.tail) - radius, blur)
    },
  )
}
