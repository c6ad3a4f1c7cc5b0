// The panel that a person watches while they pour: the scale.
import ./figure { Figure }
import ./session

fn tenths(count: Int) -> Text { "{count / 10}.{count % 10}" }

pub view Weighing() {
  live scale = session.latest.scale

  <section class="weighing" aria-label="Scale">
    <dl class="scale">
      <Figure label="Poured" value="{@scale.poured} g"/>
      <Figure label="Left" value="{@scale.left} g"/>
      <Figure label="Ratio" value="1:{tenths(@scale.ratio)}"/>
      <Figure label="Extracted" value="{tenths(@scale.extracted)}%"/>
    </dl>
  </section>
}
