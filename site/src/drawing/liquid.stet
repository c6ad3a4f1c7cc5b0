// The water in the cone: standing on the bed, between the grounds, and running down the glass.
import graphics { RenderPass }
import shading {
  Rgba, Vec2, abs, mix, noise, saturate, sin, smoothstep, sqrt, srgb, transparent, vec2, white,
}
import ./dripper { outside_paper }
import ./field { Column, Field, Patch }
import ./shapes { bump, coverage, paint }
import ./water_map
import ../lens { Fades }

const dry_gap = srgb(0x2a160c)

pub fn draw(edit pass: RenderPass, field: Field, fades: Fades, time: F32, blur: F32) {
  shapes.shade(edit pass, vec2(-52, -2), vec2(52, 59), at => {
    (patch, column) = (field.patch_at(at), field.column_at(at.x))
    var picture = transparent
    paint_pool(edit picture, at, column, time, blur)
    paint_gaps(edit picture, at, patch, column, fades, time)
    picture *= coverage(outside_paper(at), blur)
    paint_film(edit picture, at, column, time, blur)
    picture
  })
}

fn paint_gaps(edit picture: Rgba, at: Vec2, patch: Patch, column: Column, fades: Fades, time: F32) {
  shimmer = 0.6 + 0.4 * noise(at * 0.6 - vec2(0, time * 1.4))
  under_surface = saturate(at.y - column.floor + 0.2) * smoothstep(0, 0.1, patch.packing)

  // The paper shows through a channel that has drained.
  shade = mix(0.7, 1, smoothstep(0.2, 0.7, patch.packing))
    * smoothstep(0, 0.5, patch.packing + (at.y - column.floor) * 0.1)
  paint(edit picture, dry_gap, under_surface * shade)
  filled = smoothstep(0.4 * patch.packing, 1, patch.wetness) * (1 - fades.flavor * 0.92)
  paint(edit picture, patch.tint * shimmer, under_surface * filled)
  paint(edit picture, water_map.color(patch.water_seen) * 0.7, under_surface * fades.map)
}

fn paint_pool(edit picture: Rgba, at: Vec2, column: Column, time: F32, blur: F32) {
  presence = smoothstep(0.04, 0.4, column.depth)
  ripple = sin(at.x * 0.9 + time * 5) * sin(at.x * 0.37 - time * 3) * 0.1
  under = at.y - (column.floor - column.depth) + ripple
  swirl = noise(at * 0.3 + noise(at * 0.2 + vec2(time * 0.5, 0)) * 2.5 - vec2(0, time * 0.6))
  body =
    column.tint * mix(0.85, 0.42, smoothstep(0, 7, under)) + white * (bump(swirl, 0.5, 0.07) * 0.07)
  paint(
    edit picture,
    body.mix(white, bump(under, 0.1, 0.25) * 0.7),
    coverage(-under, blur) * presence * 0.9,
  )
}

// Coffee stains the paper where it comes through, and runs down behind it.
fn paint_film(edit picture: Rgba, at: Vec2, column: Column, time: F32, blur: F32) {
  out = outside_paper(at)
  presence = smoothstep(0, 0.02, column.film) * coverage(at.y - dripper.tip_y - 0.4, blur)
  paint(
    edit picture,
    column.film_tint * 0.5,
    coverage(abs(out - 0.35) - 0.35, blur) * presence * 0.45,
  )
  thickness = min(sqrt(max(column.film, 0)), 0.9) * (0.85 + 0.15 * sin(at.y * 1.5 - time * 14))
  paint(
    edit picture,
    column.film_tint,
    coverage(abs(out - 1.6 + thickness / 2) - thickness / 2, blur) * presence,
  )
}
