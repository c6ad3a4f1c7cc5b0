// The cake of dust that builds up on the paper.
import graphics { RenderPass }
import shading { noise, smoothstep, vec2 }
import ./dripper
import ./field { Field }
import ./palette
import ./shapes { coverage }

pub fn draw(edit pass: RenderPass, field: Field, blur: F32) {
  shapes.shade(edit pass, vec2(-44, 6), vec2(44, 57), at => {
    clog = (
      field.column_at(at.x - 1).clog + field.column_at(at.x).clog + field.column_at(at.x + 1).clog
    ) / 3
    height = -dripper.outside_paper(at)
    thickness = clog * clog * (2.4 + noise(at * 1.3) * 0.8)
    cake = coverage(max(height - thickness, -height - clog * 0.4), blur)
    (palette.dust * (0.6 + noise(at * 4).powi(3) * 5)).opaque()
      * (cake * smoothstep(0.03, 0.2, clog))
  })
}
