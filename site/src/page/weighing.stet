// The panel that a person watches while they pour: the scale, and the buttons that go with it.
import ./figure { Figure }
import ./session
import ../world { Request }

fn tenths(count: Int) -> Text { "{count / 10}.{count % 10}" }

pub view Weighing() {
  live scale = session.latest.scale

  <section class="weighing" aria-label="Scale">
    <dl class="scale">
      <Figure label="Poured" value="{@scale.poured} g"/>
      <Figure label="Left" value="{@scale.left} g"/>
      <Figure label="Ratio" value="1:{tenths(@scale.ratio)}"/>
      <Figure label="Extracted" value="{tenths(@scale.extracted)}%"/>
    </dl>
    <div class="mid-pour">
      <MidPourButton
        label="Enough water"
        request={:enough_water}
        is_available={session.latest.can_shut_kettle}
      />
      <MidPourButton
        label="Swap the cup"
        request={:swap_cup}
        is_available={session.latest.can_swap_cup}
      />
      // An Enter that's held down would keep clicking, and the cups would flicker to and fro.
      <MidPourButton
        label="Bring it back"
        request={:bring_back}
        is_available={session.latest.can_bring_back}
        on.keydown.enter={if event.repeat { event.prevent_default() }}
      />
    </div>
  </section>
}

// A button that can be pressed during a pour. It's never `disabled`, since no handler could then
// keep a press from taking the picture's focus.
view MidPourButton(label: Str, request: Request, is_available: Bool, ...button) {
  var has_finger_pressed = false

  fn press() {
    if is_available { session.ask(request) }
  }

  // A finger makes no click while another is down, so it presses as it lifts. If a click does
  // follow, it mustn't press again, or a trade would be undone. A key's click has a count of 0.
  <button
    ...
    aria-disabled={not is_available}
    on.pointerup={
      @has_finger_pressed = event.touch and is_inside(event)
      if @has_finger_pressed { press() }
    }
    on.click={if not @has_finger_pressed or event.click_count == 0 { press() }}
  >
    {label}
  </button>
}

// A finger that has slid off a button still reports to it.
fn is_inside(event: PointerEvent) -> Bool {
  0 <= event.x <= event.width and 0 <= event.y <= event.height
}
