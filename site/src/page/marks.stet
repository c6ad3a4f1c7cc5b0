// The numbers beside the marks on the cup that's under the cone, which lie over the picture.
import ./overlay { Pinned }
import ../drawing/mug

pub view Marks() {
  // From one mark to the next.
  live apart = overlay.percent_between(mug.mark_end(mug.marks[1]), mug.mark_end(mug.marks[0])).y

  <ul class="marks" aria-label="Marks on the cup" style.--apart="{@apart}cqh">
    for grams in mug.marks {
      // Only the shortest number has room for the unit.
      <Pinned at={mug.mark_end(grams)}>
        if grams == mug.marks[0] { "{grams} g" } else { "{grams}" }
      </Pinned>
    }
  </ul>
}
