// The numbers beside the marks on the cup that's under the cone, which lie over the picture.
import ./session
import ../drawing/mug

pub view Marks() {
  // The distance between two marks, as a percentage of the picture's height.
  live apart =
    (mug.mark_end(mug.marks[0]).y - mug.mark_end(mug.marks[1]).y) / session.shown.size.y * 100

  <ul class="marks" aria-label="Marks on the cup" style.--apart="{@apart}cqh">
    for grams in mug.marks {
      percent = (mug.mark_end(grams) - session.shown.top_left) / session.shown.size * 100

      // Only the shortest number has room for the unit.
      <li style.left="{percent.x}%" style.top="{percent.y}%">
        if grams == mug.marks[0] { "{grams} g" } else { "{grams}" }
      </li>
    }
  </ul>
}
