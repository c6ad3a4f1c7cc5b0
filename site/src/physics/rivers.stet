// Traces the ways that the water has taken, on average, since the brew began. Each river stands for
// the same amount of it, so they crowd together in a channel.
import shading { Vec2, fract, mix, vec2 }
import ./bed
import ./brew { Brew }
import ./cone { columns }
import ./seepage { Pore }

// This is in cells, and is about nine grams.
const water_per_river: F32 = 75
const stride: F32 = 0.5
const most_strides = 160

// A river is a list of points, from the paper back up to where its water went in.
pub fn trace_all(brew: Brew) -> List<List<Vec2>> {
  tops = bed.top_rows(brew.ledger)
  var rivers = List<List<Vec2>>(), untraced = water_per_river / 2
  for column in 0..columns {
    outlet = cone.bottom_cell(column)
    drained = brew.seepage.pores[outlet].total_flow.y
    untraced += drained
    while untraced >= water_per_river {
      untraced -= water_per_river
      mouth = cone.center(outlet) + vec2(0.45 - 0.9 * untraced / drained, 0)
      rivers.push(trace_upstream(brew.seepage.pores, tops, mouth))
    }
  }

  rivers
}

fn trace_upstream(pores: [Pore], tops: [Int], mouth: Vec2) -> List<Vec2> {
  var points: List<Vec2> = [mouth], at = mouth, heading = Vec2.zero()
  while points.size < most_strides and at.y > F32(tops[cone.column_near(at.x)]) {
    // Some of the last heading is kept, which smooths over the corners of the cells.
    heading = (heading - flow_at(pores, at).normalize_or_zero()).normalize_or_zero()
    at += heading * stride
    points.push(at)
  }

  points
}

// Blends the flows through the four sides of the cell that a point is in.
fn flow_at(pores: [Pore], at: Vec2) -> Vec2 {
  cell = cone.cell_near(at)
  vec2(
    mix(pores[cell - 1].total_flow.x, pores[cell].total_flow.x, fract(at.x)),
    mix(pores[cell - columns].total_flow.y, pores[cell].total_flow.y, fract(at.y)),
  )
}
