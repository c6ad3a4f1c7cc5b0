// The panel that a person watches while they pour: the scale, and the buttons that go with it.
import ./figure { Figure }
import ./session
import ../world { Request }

// A finger that goes more pixels than this from where it landed is swiping.
const tap_reach = 15.0

// Where each finger that's on a button landed, by its id, for as long as it may be a tap.
var landings = Map<Int, (F64, F64)>()

fn tenths(count: Int) -> Text { "{count / 10}.{count % 10}" }

pub view Weighing() {
  live scale = session.latest.scale

  <section class="weighing" aria-label="Scale">
    <dl class="scale">
      <Figure label="Poured" value="{@scale.poured} g"/>
      <Figure label="Left" value="{@scale.left} g"/>
      <Figure label="Ratio" value="1:{tenths(@scale.ratio)}"/>
      <Figure label="Extracted" value="{tenths(@scale.extracted)}%"/>
    </dl>
    // A button that heard its own moves would keep a mouse that had left it, and be clicked.
    <div
      class="mid-pour"
      on.pointermove={if not is_tapping(event) { forget_landing(event) }}
      on.pointercancel={forget_landing(event)}
    >
      <MidPourButton label="Enough water" request={:enough_water}/>
      <MidPourButton label="Swap the cup" request={:swap_cup}/>
      // An Enter that's held down would keep clicking, and the cups would flicker to and fro.
      <MidPourButton
        label="Bring it back"
        request={:bring_back}
        on.keydown.enter={if event.repeat { event.prevent_default() }}
      />
    </div>
  </section>
}

// A button that can be pressed during a pour. It's never `disabled`, since no handler could then
// keep a press from taking the picture's focus.
view MidPourButton(label: Str, request: Request, ...button) {
  var was_touched = false

  // A finger makes no click while another is down, so it presses as it lifts. If a click does
  // follow, it mustn't press too, or a trade would be undone. A key's click has a count of 0.
  <button
    ...
    aria-disabled={not session.latest.offers(request)}
    on.pointerdown={if event.touch { @landings[event.id] = (event.client_x, event.client_y) }}
    on.pointerup={
      @was_touched = event.touch
      if is_tapping(event) { session.ask(request) }
      forget_landing(event)
    }
    on.click={if not @was_touched or event.click_count == 0 { session.ask(request) }}
  >
    {label}
  </button>
}

fn is_tapping(event: PointerEvent) -> Bool {
  (x, y) = @landings.get(event.id) else return false
  (across, down) = (event.client_x - x, event.client_y - y)
  across * across + down * down <= tap_reach * tap_reach
}

fn forget_landing(event: PointerEvent) { _ = @landings.swap_remove(event.id) }
