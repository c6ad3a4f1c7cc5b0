// A button that can be pressed in the middle of a pour, even by a second finger. It tells a tap
// from a swipe, and acts once for each press.

// A finger that goes more pixels than this from where it landed is swiping.
const tap_reach = 15.0

// It's never `disabled`, since no handler could then keep a press from taking the picture's focus.
// So it reports a press even while it's unavailable.
pub view TapButton(label: Str, is_available: Bool, on.press, ...button) {
  // Where each finger on the button landed, by its id, for as long as it may be a tap.
  var landings = Map<Int, (F64, F64)>()
  var was_touched = false

  fn is_tapping(finger: PointerEvent) -> Bool {
    (x, y) = @landings.get(finger.id) else return false
    (across, down) = (finger.client_x - x, finger.client_y - y)
    across * across + down * down <= tap_reach * tap_reach
  }

  fn forget(finger: PointerEvent) { _ = @landings.swap_remove(finger.id) }

  fn land(pointer: PointerEvent) {
    if pointer.touch { @landings[pointer.id] = (pointer.client_x, pointer.client_y) }
  }

  // A finger makes no click while another is down, so it presses as it lifts.
  fn lift(pointer: PointerEvent) {
    @was_touched = pointer.touch
    if is_tapping(pointer) { on.press() }
    forget(pointer)
  }

  // If a tap does make a click, that mustn't press again, or a trade would be undone.
  fn click(pointer: PointerEvent) {
    is_by_key = pointer.click_count == 0
    if is_by_key or not @was_touched { on.press() }
  }

  // An element with both `on.pointerdown` and `on.pointermove` captures the pointer. If the button
  // had both, a mouse that was dragged off it and let go would still click it. So a wrapper that
  // takes up no room hears the moves.
  <div style.display="contents" on.pointermove={if not is_tapping(event) { forget(event) }}>
    <button
      ...
      aria-disabled={not is_available}
      on.pointerdown={land(event)}
      on.pointerup={lift(event)}
      on.pointercancel={forget(event)}
      on.click={click(event)}
    >
      {label}
    </button>
  </div>
}
