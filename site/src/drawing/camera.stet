// What part of the world the window shows.
import shading { Camera2d, vec2 }

// Everything that matters is in this rectangle, from the handle of a kettle that's raised and
// tilted down to the counter.
const center = vec2(0, 25)
const size = vec2(110, 138)

// `aspect` is the picture's width over its height, and `stage_aspect` is the same for the part in
// its middle that nothing covers.
pub fn framing(aspect: F32, stage_aspect: F32) -> Camera2d {
  height = max(size.y, size.x / stage_aspect)
  shown = vec2(height * aspect, height)
  Camera2d { top_left: center - shown / 2, size: shown }
}
