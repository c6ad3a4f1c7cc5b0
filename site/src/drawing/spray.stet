// Steam, splashes, bubbles and foam. They're only for show, and carry no water or flavor.
import gpu
import graphics { RenderPass }
import shading { Quad, Rgba, Vec2, mix, noise, random, smoothstep, srgb, vec2, white }
import ./dripper
import ./palette
import ./shapes { coverage }
import ../physics/bed
import ../physics/brew { Brew }
import ../physics/cone
import ../physics/pool
import ../physics/stream { Drop }

const crema = srgb(0xc98f52)

// A lifetime is in steps.
table Kind | lifetime: F32 {
  steam    | 200
  droplet  | 24
  bubble   | 100
  foam     | 110
}

// `age` goes from 0 to 1.
data Speck { kind: Kind, at: Vec2, velocity: Vec2 = Vec2.zero(), radius: F32, age: F32 = 0 }

pub type Spray { specks: List<Speck> = [], rolls: Int = 0 }

pub fn Spray.new() -> Spray { Spray {} }

fn Spray.roll(edit self, low: F32, high: F32) -> F32 {
  @rolls += 1
  mix(low, high, random(@rolls))
}

pub fn Spray.advance(edit self, brew: Brew, steps: Int) {
  tops = bed.top_rows(brew.ledger)
  levels = List.filled_by(cone.columns, column => pool.level(brew.ledger, tops, column))
  for _ in 0..steps {
    if brew.stream.drops.first() is some(drop) {
      @splash(drop, levels[cone.column_near(drop.at.x)])
    }

    @breathe(brew, tops, levels)
    for edit speck in @specks { speck.move(levels[cone.column_near(speck.at.x)]) }
    @specks.retain(speck => speck.is_alive())
  }
}

// A harder pour throws more droplets, and drives its bubbles deeper.
fn Spray.splash(edit self, drop: Drop, level: F32) {
  if level - drop.at.y > 3 { return }
  (at, vigor) = (vec2(drop.at.x, level), 0.3 + drop.force * 0.7)
  if @roll(0, 1) < vigor * vigor {
    velocity = vec2(@roll(-0.4, 0.4), @roll(-0.8, -0.45)) * vigor
    @specks.push(Speck { kind: :droplet, at, velocity, radius: @roll(0.15, 0.4) })
  }

  if @roll(0, 1) < vigor * 0.8 {
    velocity = vec2(@roll(-0.25, 0.25), @roll(0.2, 0.9) * vigor)
    @specks.push(Speck { kind: :bubble, at, velocity, radius: @roll(0.2, 0.55) })
  }
}

// Wet grounds steam, and those that are still fresh give off gas, which foams.
fn Spray.breathe(edit self, brew: Brew, tops: [Int], levels: [F32]) {
  x = @roll(-35, 35)
  column = cone.column_near(x)
  (cell, at) = (cone.cell_at(column, tops[column]), vec2(x, levels[column]))
  if brew.seepage.pores[cell].wetness < 0.3 { return }
  if @roll(0.4, 1) < bed.part_left(brew.ledger.spots[cell].grounds, :sour) {
    @specks.push(Speck { kind: :foam, at, radius: 0.4 + @roll(0, 1).powi(3) })
  }

  if @roll(0, 1) < 0.16 {
    @specks.push(Speck { kind: :steam, at, velocity: vec2(0, -0.17), radius: @roll(7, 12) })
  }
}

// `level` is the y of the water's surface, or of the bed's if no water stands on it.
fn Speck.move(edit self, level: F32) {
  @age += 1 / @kind.lifetime
  @at += @velocity
  match @kind {
    :steam => @velocity.x = (noise(@at * 0.06) - 0.5) * 0.25
    :droplet => {
      @velocity.y += 0.05
      if @at.y > level + 0.5 { @age = 1 }
    }
    :bubble => {
      @velocity = @velocity * vec2(0.98, 0.9) - vec2(0, 0.018)
      @at.y = max(@at.y, level)
    }
    :foam => @at.y = level - 0.4 - @age * 0.7
  }
}

fn Speck.is_alive(self) -> Bool {
  @age < 1 and (@kind == :steam or dripper.outside_paper(@at) < 0)
}

pub fn Spray.draw(self, edit pass: RenderPass, time: F32, blur: F32) {
  pass.draw_quads(
    gpu.Buffer.of(@specks),
    :alpha,
    speck => Quad.square(speck.at, speck.radius + blur),
    (pixel, speck) => speck.color_at(pixel.position_2d(), time, blur),
  )
}

fn Speck.color_at(self, at: Vec2, time: F32, blur: F32) -> Rgba {
  radius = @radius * (0.3 + 0.7 * smoothstep(0, 0.4, @age))
  offset = (at - @at) / radius
  inside = coverage((offset.length() - 1) * radius, blur) * smoothstep(1, 0.9, @age)
  rim = smoothstep(0.4, 1, offset.length())
  gleam = smoothstep(0.4, 0.15, (offset + 0.35).length())
  match @kind {
    :steam => white.with_alpha(
      wisps(at, time) * smoothstep(1, 0, offset.length()) * @age * (1 - @age) * 0.42
    )
    :droplet => (palette.clear_water * 0.6).mix(white, gleam).with_alpha(inside)
    :bubble => white.with_alpha(inside * (0.1 + max(rim, gleam) * 0.7))
    :foam => (crema * (1.3 - rim * 0.75)).mix(white, gleam * 0.8).with_alpha(inside * 0.92)
  }
}

fn wisps(at: Vec2, time: F32) -> F32 {
  rising = at + vec2(0, time * 9)
  smoothstep(0.3, 0.9, noise(rising * vec2(0.22, 0.06) + vec2(noise(rising * 0.1) * 2, 0)))
}
