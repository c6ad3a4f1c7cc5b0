// One of the named numbers in a panel.

pub view Figure(label: Str, value: Str) {
  <div class="figure"><dt>{label}</dt><dd>{value}</dd></div>
}
