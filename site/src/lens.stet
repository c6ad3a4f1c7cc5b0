// The ways to look at the bed.

pub table Lens | label: Str {
  water        | "Water"
  flavor       | "Flavor"
  map          | "Map"
}

// How far the picture has faded to each of the other lenses from the first, from 0 to 1.
pub data Fades { flavor: F32 = 0, map: F32 = 0 }

pub fn Fades.approach(edit self, lens: Lens) {
  @flavor = nearer(@flavor, lens == :flavor)
  @map = nearer(@map, lens == :map)
}

fn nearer(fade: F32, is_chosen: Bool) -> F32 {
  (fade + (if is_chosen { 0.03 } else { -0.03 })).clamp(0, 1)
}
