// The brewer's hand: where it aims, what it holds down, and what it has asked for since the last
// frame.
import shading { Camera2d, Vec2, vec2 }
import ../physics/kettle { Hand }
import ../world { Request, World }

// Something that's being held down to pour.
pub type Grip = space | pointer(id: Int)

// A request that waits for the next frame. `last_press` is the latest press to pour before it.
data Asked { request: Request, last_press: Int }

var aim = vec2(0, kettle.lowest)

// How many presses to pour there have been.
var presses = 0

// Each has the number of its press, and the oldest is first.
var grips = Map<Grip, Int>()

var waiting: List<Asked> = []

pub live hand = Hand { at: @aim, is_pouring: not @grips.is_empty() }

// Of the pointers that are down, only the first steers.
pub fn point(event: PointerEvent, camera: Camera2d) {
  first = @grips.keys().first_where(grip => grip != :space)
  if first is some(:pointer(id)) and id != event.id { return }
  across = vec2(F32(event.x / max(event.width, 1.0)), F32(event.y / max(event.height, 1.0)))
  @aim = camera.top_left + across * camera.size
}

pub fn press_pointer(event: PointerEvent, camera: Camera2d) {
  point(event, camera)
  if event.button == 0 { hold(:pointer(event.id)) }
}

pub fn hold(grip: Grip) {
  if @grips.has(grip) { return }
  @presses += 1
  @grips[grip] = @presses
}

pub fn let_go(grip: Grip) { @grips.retain((other, _) => other != grip) }

// Once the picture has lost the focus, it may never hear of a release.
pub fn let_go_of_all() { @grips.clear() }

pub fn nudge(by: Vec2) { @aim = kettle.within_reach(@aim) + by }

pub fn queue(request: Request) { @waiting.push(Asked { request, last_press: @presses }) }

// Has the world obey the requests that are waiting. A new bed ends a pour that was held when it was
// asked for, but not one that has begun since.
pub fn deliver_requests(edit world: World) {
  for asked in replace(edit @waiting, []) {
    beds_before = world.beds_laid
    world.obey(asked.request)
    if world.beds_laid > beds_before { @grips.retain((_, press) => press > asked.last_press) }
  }
}
