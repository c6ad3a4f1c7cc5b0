// What the shaders need to know about a brew. It's worked out afresh for each frame.
import gpu
import shading { Rgb, Vec2, floor, fract, vec2 }
import ./palette
import ../physics/bed
import ../physics/brew { Brew }
import ../physics/cone { columns, rows }
import ../physics/pool
import ../physics/silting
import ../physics/spots

const thickest_dust: F32 = 12_000

// A place in the bed. `sour`, `sweet` and `bitter` are the parts of each that its grounds still
// have.
pub data Patch {
  packing: F32 = 0,
  wetness: F32 = 0,
  water_seen: F32 = 0,
  flow: Vec2 = Vec2.zero(),
  dust: F32 = 0,
  sour: F32 = 1,
  sweet: F32 = 1,
  bitter: F32 = 1,
  tint: Rgb = palette.clear_water,
}

pub Patch is vector

// `floor` is the y of the bed's surface, and `depth` that of the water that stands on it.
pub data Column { floor: F32, depth: F32, tint: Rgb, film: F32, film_tint: Rgb, clog: F32 }
pub Column is vector

pub type Field { patches: gpu.Buffer<Patch>, surface: gpu.Buffer<Column> }

pub fn Field.new(brew: Brew) -> Field {
  tops = bed.top_rows(brew.ledger)
  Field {
    patches: gpu.Buffer.of(all_patches(brew, tops)),
    surface: gpu.Buffer.of(
      List.filled_by(columns, column => column_of(brew, column, tops[column]))
    ),
  }
}

// The bed is extended a little past its edges, so that colors don't fade as they near one.
fn all_patches(brew: Brew, tops: [Int]) -> List<Patch> {
  var patches = List.filled(cone.cell_count, Patch {})
  for column, top in tops {
    bottom = cone.depths[column] - 1
    if top > bottom { continue }
    for row in max(top - 2, 0)..min(bottom + 4, rows) {
      patch = patch_of(brew, cone.cell_at(column, row.clamp(top, bottom)))
      patches[cone.cell_at(column, row)] = if row < top {
        Patch { ..patch, packing: 0 }
      } else {
        patch
      }
    }
  }

  patches
}

fn patch_of(brew: Brew, cell: Int) -> Patch {
  spot = brew.ledger.spots[cell]
  Patch {
    packing: bed.packing(brew.ledger, cell),
    wetness: brew.seepage.pores[cell].wetness,
    water_seen: cone.to_cells(spot.water_seen),
    flow: brew.seepage.pores[cell].flow,
    dust: F32(brew.ledger.dust.adrift[cell]) / thickest_dust,
    sour: bed.part_left(spot.grounds, :sour),
    sweet: bed.part_left(spot.grounds, :sweet),
    bitter: bed.part_left(spot.grounds, :bitter),
    tint: palette.tint(spot.water),
  }
}

fn column_of(brew: Brew, column: Int, top: Int) -> Column {
  Column {
    floor: F32(top),
    depth: pool.depth(brew.ledger, column),
    tint: palette.tint(brew.ledger.spots[spots.pool(column)].water),
    clog: 1 - silting.openness(brew.ledger.dust, column),
    film: spots.water_in(brew.ledger, spots.film(column)),
    film_tint: palette.tint(brew.ledger.spots[spots.film(column)].water),
  }
}

// These two are for shaders, and blend the nearest cells.
pub fn Field.patch_at(self, at: Vec2) -> Patch {
  place = at + vec2(F32(columns / 2) - 0.5, -0.5)
  cell = place.y.to_int_clamped(0, rows - 2) * columns + place.x.to_int_clamped(0, columns - 2)
  (across, down) = (fract(place.x), fract(place.y))
  upper = @patches.items()[cell] * (1 - across) + @patches.items()[cell + 1] * across
  lower =
    @patches.items()[cell + columns] * (1 - across) + @patches.items()[cell + columns + 1] * across
  upper * (1 - down) + lower * down
}

pub fn Field.column_at(self, x: F32) -> Column {
  place = x + F32(columns / 2) - 0.5
  column = place.to_int_clamped(0, columns - 2)
  @surface.items()[column] * (1 - fract(place)) + @surface.items()[column + 1] * fract(place)
}
