// The brewer's hand, as the pointer moves it.
import shading { Camera2d, vec2 }
import ./physics/kettle { Hand }

pub var hand = Hand { at: vec2(0, kettle.lowest), is_pouring: false }

pub fn point(event: PointerEvent, camera: Camera2d) {
  across = vec2(F32(event.x / max(event.width, 1.0)), F32(event.y / max(event.height, 1.0)))
  @hand.at = camera.top_left + across * camera.size
}

pub fn set_pouring(is_pouring: Bool) { @hand.is_pouring = is_pouring }
