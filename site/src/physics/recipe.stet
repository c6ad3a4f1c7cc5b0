// Ways to pour that the kettle can follow by itself, for a person to watch.
import shading { sin, vec2 }
import ./kettle { Hand }

pub table Recipe | label: Str {
  circles        | "Slow circles"
  one_spot       | "One spot"
  high           | "From a height"
}

// Where the hand is, that long into the brew.
pub fn Recipe.hand(self, seconds: F32) -> Hand {
  match self {
    // The pause lets the first water soak in.
    :circles => Hand {
      at: vec2(sin(seconds * 1.15) * 29, kettle.lowest),
      is_pouring: not (9 < seconds < 13),
    }
    :one_spot => Hand { at: vec2(-22 + sin(seconds * 2), kettle.lowest), is_pouring: true }
    :high => Hand { at: vec2(sin(seconds * 0.2 + 2.6) * 14, kettle.highest), is_pouring: true }
  }
}
