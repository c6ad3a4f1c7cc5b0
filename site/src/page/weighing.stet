// The panel that a person watches while they pour: the scale, and the buttons that go with it.
import ./figure { Figure }
import ./session
import ./tapping { TapButton }
import ../world { Request }

fn tenths(count: Int) -> Text { "{count / 10}.{count % 10}" }

pub view Weighing() {
  live scale = session.latest.scale

  <section class="weighing" aria-label="Scale">
    <dl class="scale">
      <Figure label="Poured" value="{@scale.poured} g"/>
      <Figure label="Left" value="{@scale.left} g"/>
      <Figure label="Ratio" value="1:{tenths(@scale.ratio)}"/>
      <Figure label="Extracted" value="{tenths(@scale.extracted)}%"/>
    </dl>
    <div class="mid-pour">
      <MidPourButton label="Enough water" request={:enough_water}/>
      <MidPourButton label="Swap the cup" request={:swap_cup}/>
      // An Enter that's held down would keep clicking, and the cups would flicker to and fro.
      <MidPourButton
        label="Bring it back"
        request={:bring_back}
        on.keydown.enter={if event.repeat { event.prevent_default() }}
      />
    </div>
  </section>
}

view MidPourButton(label: Str, request: Request, ...button) {
  <TapButton
    ...
    label={label}
    is_available={session.latest.offers(request)}
    on.press={session.ask(request)}
  />
}
