// The water in the cone: standing on the bed, between the grounds, and running down the glass.
import graphics { RenderPass }
import shading {
  Rgb, Rgba, Vec2, abs, mix, noise, saturate, sin, smoothstep, sqrt, srgb, transparent, vec2, white,
}
import ./dripper { outside_paper }
import ./field { Column, Field, Patch }
import ./shapes { bump, coverage, paint }

const dry_gap = srgb(0x2a160c)

pub fn draw(edit pass: RenderPass, field: Field, time: F32, blur: F32) {
  shapes.shade(edit pass, vec2(-52, -2), vec2(52, 59), at => {
    (patch, column) = (field.patch_at(at), field.column_at(at.x))
    var picture = transparent
    paint_pool(edit picture, at, column, time, blur)
    in_bed = max(
      smoothstep(0.5, 0.9, patch.packing),
      saturate(at.y - column.floor - 0.5) * smoothstep(0, 0.1, patch.packing),
    )
    paint(edit picture, gap_color(at, patch, time), in_bed)
    picture *= coverage(outside_paper(at), blur)
    paint_film(edit picture, at, column, time, blur)
    picture
  })
}

fn gap_color(at: Vec2, patch: Patch, time: F32) -> Rgb {
  shimmer = 0.6 + 0.4 * noise(at * 0.6 - vec2(0, time * 1.4))
  dry_gap.mix(patch.tint * shimmer, smoothstep(0.4, 1, patch.wetness))
}

fn paint_pool(edit picture: Rgba, at: Vec2, column: Column, time: F32, blur: F32) {
  presence = smoothstep(0.04, 0.4, column.depth)
  ripple = sin(at.x * 0.9 + time * 5) * sin(at.x * 0.37 - time * 3) * 0.1
  under = at.y - (column.floor - column.depth) + ripple
  swirl = noise(at * 0.3 + noise(at * 0.2 + vec2(time * 0.5, 0)) * 2.5 - vec2(0, time * 0.6))
  body =
    column.tint * mix(0.85, 0.42, smoothstep(0, 7, under)) + white * (bump(swirl, 0.5, 0.07) * 0.07)
  paint(
    edit picture,
    body.mix(white, bump(under, 0.1, 0.25) * 0.7),
    coverage(-under, blur) * presence * 0.9,
  )
}

// Coffee stains the paper where it comes through, and runs down behind it.
fn paint_film(edit picture: Rgba, at: Vec2, column: Column, time: F32, blur: F32) {
  out = outside_paper(at)
  presence = smoothstep(0, 0.02, column.film) * coverage(at.y - dripper.tip_y - 0.4, blur)
  paint(
    edit picture,
    column.film_tint * 0.5,
    coverage(abs(out - 0.35) - 0.35, blur) * presence * 0.45,
  )
  thickness = min(sqrt(max(column.film, 0)), 0.9) * (0.85 + 0.15 * sin(at.y * 1.5 - time * 14))
  paint(
    edit picture,
    column.film_tint,
    coverage(abs(out - 1.6 + thickness / 2) - thickness / 2, blur) * presence,
  )
}
