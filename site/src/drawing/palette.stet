// The colors that stand for flavors. Water has the same color wherever it is, so it can be followed
// from the bed into the cup.
import shading { Rgb, exp, saturate, srgb }
import ../rules/portion { Portion }

pub const sour = srgb(0xe8ee3c)
pub const sweet = srgb(0xff7438)
pub const bitter = srgb(0x7c44e8)
pub const clear_water = srgb(0x8fd6ea)
pub const dust = srgb(0x1c110c)

// Whichever flavor leads gives its hue, and the more flavor there is, the less it looks like water.
pub fn tint(water: Portion) -> Rgb {
  all = F32(water.all_flavor())
  if all == 0 { return clear_water }
  color = hue(F32(water.sour) / all, F32(water.sweet) / all, F32(water.bitter) / all)
  clear_water.mix(color, 1 - exp(-1.3 * all / F32(water.bulk)))
}

// A little bitterness goes a long way on the tongue, so it counts for more here too. The hue runs
// from sour through sweet to bitter, since mixing all three would make mud.
pub fn hue(sourness: F32, sweetness: F32, bitterness: F32) -> Rgb {
  (first, middle, last) = (sourness.powi(3), sweetness.powi(3), (bitterness * 1.6).powi(3))
  lean = (last - first) / max(first + middle + last, 1e-9)
  sweet.mix(sour, saturate(-lean)).mix(bitter, saturate(lean))
}
