// The brewer's hand, which the pointer or the keys move.
import shading { Camera2d, Vec2, vec2 }
import ./session
import ../physics/kettle { Hand }

// Something that's being held down to pour.
pub type Grip = space | pointer(id: Int)

var aim = vec2(0, kettle.lowest)

// How many presses to pour there have been.
pub var presses = 0

// Each has the number of its press, and the oldest is first.
var grips = Map<Grip, Int>()

pub live hand = Hand { at: @aim, is_pouring: not @grips.is_empty() }

// Of the pointers that are down, only the first steers.
pub fn point(event: PointerEvent, camera: Camera2d) {
  first = @grips.keys().first_where(grip => grip != :space)
  if first is some(:pointer(id)) and id != event.id { return }
  across = vec2(F32(event.x / max(event.width, 1.0)), F32(event.y / max(event.height, 1.0)))
  @aim = camera.top_left + across * camera.size
}

pub fn press_pointer(event: PointerEvent, camera: Camera2d) {
  point(event, camera)
  if event.button == 0 { hold(:pointer(event.id)) }
}

fn hold(grip: Grip) {
  if @grips.has(grip) { return }
  @presses += 1
  @grips[grip] = @presses
}

pub fn let_go(grip: Grip) { @grips.retain((other, _) => other != grip) }

pub fn let_go_up_to(last_press: Int) { @grips.retain((_, press) => press > last_press) }

// Once the picture has lost the focus, it may never hear of a release.
pub fn let_go_of_all() { @grips.clear() }

pub fn press_key(event: KeyEvent) {
  // These are the browser's shortcuts, such as Back.
  if event.alt or event.ctrl or event.meta { return }
  match event.key {
    " " => if not event.repeat { hold(:space) }
    "ArrowLeft" => nudge(vec2(-3, 0))
    "ArrowRight" => nudge(vec2(3, 0))
    "ArrowUp" => nudge(vec2(0, -3))
    "ArrowDown" => nudge(vec2(0, 3))
    "c" | "C" => if session.latest.can_swap_cup and not event.repeat { session.ask(:swap_cup) }
    "b" | "B" => if session.latest.can_bring_back and not event.repeat { session.ask(:bring_back) }
    else => return
  }

  event.prevent_default()
}

fn nudge(by: Vec2) { @aim = kettle.within_reach(@aim) + by }
