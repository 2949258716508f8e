// How a note reads on the sheet of someone who dances it mirrored.
import server/scenarios { CommandResult }
import ../crib
import ../helpers { danced }
import ../main { refusal }
import ./dance_file { DanceFile }

with scenarios

test "a mirrored note sends the dancer the other way, however that's spelled" {
  (note, expected) = each(
    ("circle anti-clockwise", "circle clockwise"),
    ("circle counterclockwise", "circle clockwise"),
    ("lean leftwards", "lean rightwards"),
  )

  expect crib.write(danced(["A: mirrored: double \"{note}\""]), 1).lines().last()?.trim()
    == "\"{expected}\""
}

test "a mirror reverses 'anti' and 'clockwise' with several spaces or dashes between" {
  file = DanceFile {
    definitions: "step walk: step",
    tune: "A: 1 bar",
    phrases: "A: partners mirror: walk x4 \"anti  clockwise, anti - clockwise, counter—clockwise, [anti  clockwise]\"",
  }

  expect file.run("crib --dancer 2") == CommandResult {
    stdout: """
      D: crib sheet for No. 2
      =======================
        bar.beat  dance                                                 feet     ending

      A: walk (mirrored)
        1.1       walk x4                                               R L R L  home, facing up, right free
                    "clockwise, clockwise, clockwise, anti  clockwise"

      D: no problems

      """,
  }
}

fn mirroring_the_note(note: Str) -> DanceFile {
  DanceFile { tune: "A: 1 bar", phrases: "A: partners mirror: double \"{note}\"" }
}

test "a mirror leaves the words that a note has in square brackets" {
  file = mirroring_the_note("go [right] round, left hand up")
  expect file.run("crib --dancer 2") == CommandResult {
    stdout: """
      D: crib sheet for No. 2
      =======================
        bar.beat  dance                              feet       ending

      A: double (mirrored)
        1.1       double                             R L R hop  home, facing up, left free
                    "go right round, right hand up"

      D: no problems

      """,
  }

  expect file.run("crib --dancer 1").stdout.contains("\"go right round, left hand up\"")
  expect mirroring_the_note("go [right round").run("check")
    == refusal("line 5: this note has a '[' with no ']' to close it")
}
