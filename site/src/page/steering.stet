// The brewer's hand, which the pointer or the keys move.
import shading { Camera2d, Vec2, vec2 }
import ../physics/kettle { Hand }

pub var hand = Hand { at: vec2(0, kettle.lowest), is_pouring: false }

pub fn point(event: PointerEvent, camera: Camera2d) {
  across = vec2(F32(event.x / max(event.width, 1.0)), F32(event.y / max(event.height, 1.0)))
  @hand.at = camera.top_left + across * camera.size
}

pub fn set_pouring(is_pouring: Bool) { @hand.is_pouring = is_pouring }

pub fn press_key(event: KeyEvent) {
  match event.key {
    " " => set_pouring(true)
    "ArrowLeft" => nudge(vec2(-3, 0))
    "ArrowRight" => nudge(vec2(3, 0))
    "ArrowUp" => nudge(vec2(0, -3))
    "ArrowDown" => nudge(vec2(0, 3))
    else => return
  }

  event.prevent_default()
}

fn nudge(by: Vec2) { @hand.at = kettle.within_reach(@hand.at) + by }
