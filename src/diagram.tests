import ./helpers { danced }

test "a picture shows places, facings and paths" {
  passages = danced(["B: first corners: double x2, facing opposite, to opposite, passing right"])
  expect write(passages, :bar, Bars {}) == """

    B: double
    ┌ start ─────┐ ┌ 1.4 ───────┐ ┌ 2.4 ───────┐
    │ 1↑      2↑ │ │ +·      2↑ │ │ 6↖      2↑ │
    │            │ │  ··        │ │ ··         │
    │            │ │    ·       │ │  ·         │
    │            │ │     ·      │ │   ·        │
    │ 3↑      4↑ │ │ 3↑ 6↖1↘ 4↑ │ │ 3↑·· ·· 4↑ │
    │            │ │     ·      │ │       ·    │
    │            │ │      ·     │ │        ·   │
    │            │ │       ··   │ │        ··  │
    │ 5↑      6↑ │ │ 5↑     ·+  │ │ 5↑      1↘ │
    └────────────┘ └────────────┘ └────────────┘

    """
}

test "pictures are taken as often as asked, in the bars that are asked for" {
  passages = danced(["A: double", "Slow: single x3", "B: double x2"])
  (every, bars, expected) = each(
    (Every.phrase, Bars {}, "start 1.4 start 3.3 start 5.4"),
    (Every.bar, Bars { first: 3, last: 4 }, "start 3.3 start 4.4"),
    (Every.beat, Bars { first: 2, last: 2 }, "start 2.1 2.2 2.3"),
    (Every.beat, Bars { first: Int.max_value() }, ""),
  )

  drawn = write(passages, every, bars)
  expect drawn.words().filter(word => word == "start" or word.has('.')).join(" ") == expected
}

test "all six show, even on one spot or far from home" (up: u8, right: u8, is_huddled: Bool) {
  gather = if is_huddled { "to place 2" } else { "to home" }
  passages = danced(["B:", "  double, {gather}", "  double, up {up}, right {right}"])
  drawn = write(passages, :beat, Bars {})
  expect everyone.all(dancer => drawn.count("{dancer}↑") == 9)
  expect drawn.lines().all(line => line.char_count() <= page_width)
}
