// Helpers that measure where things are, in windows of any size.
import test_tabs { BoundingBox }

// Phones both ways up, a tablet, each side of the change of layout, a laptop and a large screen.
pub const windows: List<(Int, Int)> = [
  (320, 568), (390, 800), (667, 330), (844, 390), (768, 1024), (799, 480), (800, 480),
  (1280, 760), (1920, 1080),
]

// Every label of a cup that lies over the picture.
pub const cup_labels = ".tags li, .cup-numbers li, .under-cone strong"

pub fn is_within(inner: BoundingBox, outer: BoundingBox) -> Bool {
  outer.x <= inner.x <= outer.x + outer.width - inner.width
    and outer.y <= inner.y <= outer.y + outer.height - inner.height
}

pub fn are_apart(boxes: [BoundingBox]) -> Bool {
  boxes.all(box => boxes.count(other => other.overlaps(box)) == 1)
}

// The stage just fits 110 by 138 of the world's units. These aren't taken from the camera, so that
// they check it.
pub fn pixels_per_unit(stage: BoundingBox) -> F64 { min(stage.width / 110, stage.height / 138) }

// Where a rectangle of the world is in the window.
pub fn on_screen(stage: BoundingBox, left: F64, top: F64, right: F64, bottom: F64) -> BoundingBox {
  unit = pixels_per_unit(stage)
  BoundingBox {
    x: stage.x + stage.width / 2 + left * unit,
    y: stage.y + stage.height / 2 + (top - 25) * unit,
    width: (right - left) * unit,
    height: (bottom - top) * unit,
  }
}
