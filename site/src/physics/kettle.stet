// The kettle, which follows the brewer's hand. The higher it's held, the harder it pours.
import shading { Vec2, mix, saturate, smoothstep, vec2 }

// The spout stays over the cone, wherever the hand goes.
const reach: F32 = 40
pub const lowest: F32 = -6
pub const highest: F32 = -21

// The water leaves to the left, so the spout is held this far to the right of where it's aimed.
const throw: F32 = 3

pub data Hand { at: Vec2, is_pouring: Bool }

pub fn within_reach(at: Vec2) -> Vec2 {
  vec2(at.x.clamp(-reach, reach), at.y.clamp(highest, lowest))
}

// `tilt` goes from 0, when it's upright, to 1.
pub type Kettle { pub readonly spout: Vec2, pub readonly tilt: F32 = 0 }

pub fn Kettle.new() -> Kettle { Kettle { spout: vec2(throw, lowest) } }

pub fn Kettle.follow(edit self, hand: Hand) {
  goal = within_reach(hand.at) + vec2(throw, 0)
  @spout = @spout.mix(goal, 0.16)
  @tilt = saturate(@tilt + (if hand.is_pouring { 0.06 } else { -0.06 }))
}

// From 0 for the gentlest pour to 1 for the hardest.
pub fn Kettle.force(self) -> F32 { saturate((@spout.y - lowest) / (highest - lowest)) }

// Only a hard pour digs, and the page warns of just those.
pub fn is_hard(force: F32) -> Bool { force > 0.3 }

pub fn Kettle.grams_a_second(self) -> F32 { mix(5.5, 8, @force()) * smoothstep(0.7, 1, @tilt) }

test "the kettle stays over the cone, and pours harder from higher up" {
  var kettle = Kettle()
  for _ in 0..99 {
    kettle.follow(Hand { at: vec2(-500, 500), is_pouring: false })
  }

  expect (kettle.spout - vec2(-37, -6)).length() < 0.01
  expect kettle.force() == 0 and kettle.grams_a_second() == 0

  for _ in 0..99 { kettle.follow(Hand { at: vec2(0, -500), is_pouring: true }) }
  expect kettle.force() > 0.99 and kettle.grams_a_second() > 7.9
}
