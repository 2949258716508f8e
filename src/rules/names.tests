// The words that mean something of their own, and so can't name a step or a figure.
import server/scenarios { CommandResult }
import ../main { refusal, run_on }
import ./dance_file { DanceFile }

with scenarios

test "a side's own step can't be called 'stand'" {
  source = """
    tune T: A: 1 bar
    dance D:
      tune: T
      A: stand x4
    side Vale:
      step Stand: jump
    """

  expect run_on("check", source)
    == refusal("line 6: a name can't be 'stand' or 'others stand', hold a comma, or end like 'x2'")
}

test "a step whose name spells 'stand' with a ligature is accepted, and danced as standing" {
  name = each("\u{fb06}and", "\u{17f}tand")
  file = DanceFile { definitions: "step {name}: jump", tune: "A: 1 bar", phrases: "A: {name} x4" }
  expect file.run("crib --dancer 1").stdout
    .contains("A: stand\n  1.1       stand for 1 bar  .     home, facing up\n")
}

test "a side's own step of such a name counts as named by any 'stand'" {
  file = DanceFile {
    tune: "A: 1 bar",
    phrases: "A: stand x4",
    sides: "side S: step \u{fb06}and: jump",
  }

  expect file.run("check") == CommandResult { stdout: "D (S): no problems\n" }
  expect DanceFile { ..file, phrases: "A: double" }.run("check") == refusal(
    "line 6: for S, '\u{fb06}and' replaces no shared step or figure, and no dance or figure names it"
  )
}
