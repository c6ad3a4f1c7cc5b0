test headline {
  :empty    => "Nothing yet"
  :water    => "Hot water"
  :hollow   => "Hollow and harsh"
  :thin     => "Thin"
  :sour     => "Sharp and sour"
  :bitter   => "Bitter"
  :heavy    => "Rich and syrupy"
  :balanced => "Sweet and balanced"
}

test "each verdict's reason is given for it, and for no other" {
  reasons: List<(Verdict, Str)> = [
    (:empty, "Not a drop"),
    (:water, "hardly met the coffee"),
    (:hollow, "Weak, yet bitter. It came through grounds that had little else left to give."),
    (:thin, "faint"),
    (:sour, "Sourness"),
    (:bitter, "sweetness is buried"),
    (:heavy, "very strong"),
    (:balanced, "Sweetness leads"),
  ]

  expect reasons.size == Verdict.all.size
  for (taste, reason) in reasons {
    expect Verdict.all.filter(other => remark(other).contains(reason)) == [taste]
  }
}

test "a cup with less than a gram doesn't read as empty" {
  bulks: List<Size> = [0, 1, gram - 1, gram, 2 * gram - 1]
  expect bulks.map(bulk => weight_text(Portion { bulk })) == ["0 g", "<1 g", "<1 g", "1 g", "1 g"]
}
