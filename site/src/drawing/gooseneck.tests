import ./camera
import ../physics/kettle { Hand }

// Whether the shader paints anything on a level line, with pixels as coarse as a small phone's.
fn crosses(pose: Pose, y: F32) -> Bool {
  List
    .filled_by(120, k => vec2(pose.tip.x - 5 + F32(k) / 2, y))
    .any(at => pose.color_at(at, 1, 0.7).a > 0)
}

// The kettle is in one piece, so if any of it were above the picture, it would cross the top edge.
test "at any height or tilt, and in any shape of window, the kettle is below the picture's top" {
  set_time_limit(120s)
  aspect = F32(each(1, 7, 8, 9, 17, 60)) / 10
  top = camera.framing(aspect, aspect).top_left.y
  var held = Kettle()

  // The hand goes from below the kettle's reach to above it, and tips it all the way at each stop.
  for height in 0..=8 {
    for step in 0..40 {
      held.follow(Hand { at: vec2(0, F32(height) * -4), is_pouring: step >= 20 })
      pose = Pose(held)
      expect pose.tip.y > top and crosses(pose, pose.tip.y)
      expect not crosses(pose, top)
    }
  }
}
