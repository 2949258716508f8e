import ./book
import ./passages { Passage }

// Dances these lines, the first of which is line 3 of its file.
pub fn danced(lines: [Str]) -> List<Passage> {
  written = book.read("""
    dance Test:
      tune: Test
      {lines.join("\n  ")}
    tune Test:
      A: 1 bar
      A2: 1 bar
      B: 2 bars
      Slow: 2 bars of 3 beats
    step double: step step step hop
    step single: step hop
    step stamp: left
    step wave: hold "hankies"
    figure uneven: together:
      tops: double
      bottoms: double x2
    figure move on: together:
      1: single, to place 2
      2: single, to place 4
      3: single, to place 1
      4: single, to place 6
      5: single, to place 3
      6: single, to place 5
    """)

  passages.set_to_music(written, written.sides[0], written.dances[0])
}
