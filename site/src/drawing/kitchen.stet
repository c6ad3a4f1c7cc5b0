// The backdrop: a wall of glazed tiles and a wooden counter, in the light of a morning window.
import shading { Rgb, Vec2, abs, floor, fract, mix, noise, rgb, sin, smoothstep, srgb, vec2 }
import ./shapes { box, bump, coverage }

// Things stand on the counter at this height. It meets the wall a little higher up the picture.
pub const counter_y: F32 = 88
const wall_foot: F32 = 83

const tile_size = vec2(22, 11)
const dark_glaze = srgb(0x0f2a30)
const light_glaze = srgb(0x17393e)
const grout = srgb(0x0b1d21)
const dark_wood = srgb(0x4a2c1a)
const light_wood = srgb(0x8a5a34)
const gloom = srgb(0x0c2126)
const sunlight = rgb(5.5, 2.0, 0.9)

pub fn color_at(at: Vec2, time: F32, blur: F32) -> Rgb {
  surface = if at.y < wall_foot { wall(at, time, blur) } else { counter(at) }

  // The sides fall into shadow, which gives the panels' text a quiet ground.
  surface.mix(gloom, smoothstep(30, 76, abs(at.x)) * (if at.y < wall_foot { 0.86 } else { 0.55 }))
}

fn wall(at: Vec2, time: F32, blur: F32) -> Rgb {
  row = floor(at.y / tile_size.y)
  place = at / tile_size + vec2(row * 0.5, 0)
  tile = place.map(floor)
  within = (place.map(fract) - 0.5) * tile_size
  edge = box(within, Vec2.zero(), tile_size / 2 - 0.22, 0.9)

  mottle = noise(tile * 7.3) * 0.65 + noise(at * 0.13 + tile * 5) * 0.35
  bevel = smoothstep(-0.9, 0, edge) * -(within.y / tile_size.y + within.x / tile_size.x * 0.5)
  glaze = dark_glaze.mix(light_glaze, mottle) * (1 + bevel * 0.9)
  shadow = 1 - 0.5 * smoothstep(wall_foot - 9, wall_foot, at.y)
  grout.mix(glaze, coverage(edge, blur * 2)) * (sunlight * sunbeam(at, time) + 1) * shadow
}

// The window's four panes fall across the wall, dappled by a tree outside.
fn sunbeam(at: Vec2, time: F32) -> F32 {
  place = vec2(at.x + 8, at.y - at.x * 0.36 - 22)
  panes = smoothstep(2.5, -2.5, box(place.map(abs), vec2(24, 24), vec2(22, 22), 1))
  breeze = vec2(sin(time * 0.6), sin(time * 0.43)) * 0.18
  leaves = noise(at * 0.07 + breeze) * 0.6 + noise(at * 0.19 - breeze * 2) * 0.4
  panes * mix(0.45, 0.85, smoothstep(0.25, 0.6, leaves))
}

fn counter(at: Vec2) -> Rgb {
  nearness = smoothstep(wall_foot - 2, wall_foot + 7, at.y)
  wood(at) * (0.3 + 0.7 * nearness) * (sunlight * bump(at.x - at.y * 2, -190, 55) * 0.13 + 0.8)
}

pub fn wood(at: Vec2) -> Rgb {
  wander = noise(at * vec2(0.025, 0.2)) * 3
  grain = noise(vec2(at.x * 0.02, at.y * 0.9 + wander)) * 0.6
    + noise(vec2(at.x * 0.12, at.y * 4 + wander)) * 0.4
  dark_wood.mix(light_wood, grain)
}
