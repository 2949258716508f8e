import ./helpers { danced }

test "each beat has a row for each dancer" {
  passages = danced(["A: stand x4", "A: ends: partners mirror: double, facing out, forward 1"])
  sheet = write(passages, Side {}, Bars { first: 2 })
  expect sheet.lines().size == 3 + 4 * 6
  expect sheet.starts_with("""

    A2: double, double (mirrored)
    bar.beat  dancer  step    feet  free    facing  place
    2.1       No. 1   double  L     right   out     out 0.25 from home
              No. 2   double  R     left    out     out 0.25 from home
              No. 3   (none)  .     either  up      home
              No. 4   (none)  .     either  up      home
              No. 5   double  L     right   out     out 0.25 from home
              No. 6   double  R     left    out     out 0.25 from home
    2.2       No. 1   double  R     left    out     out 0.5 from home
    """)
}
