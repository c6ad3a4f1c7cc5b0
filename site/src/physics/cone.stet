// The shape of the cone, which is cut into square cells. A cell's side is the world's unit of
// length. x runs right from the cone's axis, and y runs down from its rim.
import shading { Vec2, vec2 }

pub const columns = 96
pub const rows = 56
pub const cell_count = columns * rows

// The cone's half width shrinks by this much with each row.
pub const taper: F32 = 0.82

// An empty cell holds this many units of water.
pub const cell_bulk = 10_000

pub fn half_width(y: F32) -> F32 { F32(columns / 2) - taper * y }

// The y of the paper below a place.
pub fn wall_y(x: F32) -> F32 { (F32(columns / 2) - x.abs()) / taper }

pub fn cell_at(column: Int, row: Int) -> Size { row * columns + column }

pub fn column_x(column: Int) -> F32 { F32(column - columns / 2) + 0.5 }

pub fn center(cell: Int) -> Vec2 { vec2(column_x(cell % columns), F32(cell / columns) + 0.5) }

// Past an edge of the grid, these two give the nearest that's in it.
pub fn column_near(x: F32) -> Int { (x + F32(columns / 2)).to_int_clamped(0, columns - 1) }

pub fn cell_near(at: Vec2) -> Size { cell_at(column_near(at.x), at.y.to_int_clamped(0, rows - 1)) }

// How many of each column's cells are inside the cone, counting from the top.
pub const depths: List<Int> =
  List.filled_by(columns, column => (wall_y(column_x(column)) + 0.5).to_int_clamped(1, rows - 1))

pub fn is_inside(cell: Int) -> Bool { cell / columns < depths[cell % columns] }

// The cell of a column that lies on the paper.
pub fn bottom_cell(column: Int) -> Size { cell_at(column, depths[column] - 1) }

// The physics measures volumes in cells, and the ledger in whole units.
pub fn to_bulk(cells: F32) -> Size { (cells * cell_bulk + 0.5).to_int_clamped(0, 1_000_000_000) }

pub fn to_cells(bulk: Int) -> F32 { F32(bulk) / cell_bulk }

test "the cone is symmetrical, and a cell's center is in that cell" {
  expect depths == depths.reversed()
  for cell in 0..cell_count { expect cell_near(center(cell)) == cell }
}
