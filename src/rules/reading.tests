// Which files are refused, and how odd spaces and line breaks are read.
import server/scenarios
import ../helpers { report_on }
import ../main { refusal, run_on }
import ../outline { Mistake }

with scenarios

test "an empty block is the first mistake, even after a wrong footfall and an empty side" {
  source = """
    step double: step skip
    side Vale:
    tune T: A: 1 bar
    dance D:
    """

  expect run_on("check", source)
    == refusal("line 4: nothing follows this colon, or is indented below it")
}

fn crib_of(source: Str) -> Text {
  report_on("tune T: A: 1 bar\ndance D:\n tune: T\n A:\n{source}", :crib("1")).text
}

test "a line that's indented with a wide space is in the block that it's under" {
  source = "  together:\n   bottoms:\n    stand x2\n   \u{2003}stand x2\n   others stand"
  expect crib_of(source).ends_with("D: no problems\n")
}

test "a tab in a note is printed as a space" {
  expect crib_of("  stand x4 \"hands\tup\"").contains("\"hands up\"")
}

test "a wide space doesn't let a step be called 'stand', and never be danced" {
  expect crib_of("  stand x4\nstep stand\u{202f}: hop") fails Mistake { line: 6, .. }
}

test "a line after a word processor's line break isn't lost in a comment" {
  expect crib_of("  stand x4 # wait\u{2028}  stand x4") fails Mistake { line: 5, .. }
}
