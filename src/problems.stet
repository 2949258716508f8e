// Puts faults into words. A fault that lasts for several beats, or that several dancers share, is
// reported once.
import ./book { Side }
import ./dancers { Dancer }
import ./faults { Fault, faults_at, is_new_meeting }
import ./floor { Hand }
import ./passages { Passage }
import ./score { figure_names }

// What a message says, apart from when it happens and whom it happens to.
type Complaint =
  | no_instruction
  | several_instructions(lines: List<Int>)
  | wrong_foot(foot: Hand, line: Int)
  | one_spot(Dancer, Dancer)
  | overrun

type Problem { start: Size, beats: Size, complaint: Complaint, who: List<Dancer> }

// Returns a line for each problem, in the order of the music.
pub fn describe_all(passages: [Passage], side: Side) -> List<Text> {
  passages.flat_map(passage => {
    join_dancers(join_beats(passage)).map(problem => describe(problem, passage, side))
  })
}

fn join_beats(passage: Passage) -> List<Problem> {
  var problems = List<Problem>(), latest = Map<Fault, Size>()
  for beat in 0..passage.frames.size {
    for fault in faults_at(passage, beat) {
      problem = problem_of(fault, passage, beat)
      if latest.get(fault) is some(index)
          and problems[index].runs_into(problem)
          and not is_new_meeting(fault, passage.frames[beat]) {
        problems[index].beats += 1
      } else {
        latest[fault] = problems.size
        problems.push(problem)
      }
    }
  }

  problems
}

fn Problem.runs_into(self, next: Problem) -> Bool {
  @start + @beats == next.start and @complaint == next.complaint
}

fn join_dancers(problems: [Problem]) -> List<Problem> {
  var joined = Map<(Int, Int, Complaint), Problem>()
  for problem in problems {
    key = (problem.start, problem.beats, problem.complaint)
    joined.get_or_insert(key, Problem { ..problem, who: [] }).who.extend(problem.who)
  }

  joined.values()
}

fn problem_of(fault: Fault, passage: Passage, beat: Size) -> Problem {
  frame = passage.frames[beat]
  cues = passage.score.cues
  found: (Complaint, List<Dancer>) = match fault {
    :no_instruction(dancer) => (:no_instruction, [dancer])
    :several_instructions(dancer) => {
      (:several_instructions(frame.action(dancer).given.map(index => cues[index].line)), [dancer])
    }
    :wrong_foot(dancer) => {
      action = frame.action(dancer)
      foot = action.wrong_foot() else panic("the fault says that the foot is wrong")
      index = action.cue else panic("a dancer with no cue only stands")
      (:wrong_foot(foot, cues[index].line), [dancer])
    }
    :one_spot(a, b) => (:one_spot(a, b), [a, b])
    :overrun => (:overrun, [])
  }

  Problem { start: beat, beats: 1, complaint: found.0, who: found.1 }
}

fn describe(problem: Problem, passage: Passage, side: Side) -> Text {
  who = if problem.who.size == 6 {
    "all six"
  } else {
    listed(problem.who.map(dancer => side.label(dancer)))
  }

  have = if problem.who.size == 1 { "has" } else { "have" }
  span = problem.beats.with_noun("beat", "beats")
  what = match problem.complaint {
    :no_instruction => "{who} {have} no instruction for {span} (line {passage.line})"
    :several_instructions(lines) =>
      "{who} {have} {lines.size} instructions at once for {span} ({cited(lines)})"
    :wrong_foot(foot, line) => "{who} {have} the {foot.other().name} foot free, and can't step on the {foot.name} (line {line})"
    :one_spot(_, _) => "{who} are on one spot ({cited(lines_danced(problem, passage))})"
    :overrun => describe_overrun(passage)
  }

  time = passage.time_of(problem.start)
  "bar {time.bar}, beat {time.beat} ({passage.label}): {what}"
}

fn describe_overrun(passage: Passage) -> Text {
  (needed, music) = (passage.score.beats, passage.frames.size)
  names = figure_names(passage.score.cues.filter(cue => cue.end() > music))
  cutting: Text = if names.is_empty() { "" } else { ", cutting off {listed(names)}" }
  excess = (needed - music).with_noun("beat", "beats")
  "the phrase is overrun by {excess}{cutting}: {needed} are written, and the music has {music} (line {passage.line})"
}

// Returns the lines that these dancers are following, or the phrase's line if they have none.
fn lines_danced(problem: Problem, passage: Passage) -> List<Int> {
  problem.who.map(dancer => {
    index = passage.frames[problem.start].action(dancer).cue else return passage.line
    passage.score.cues[index].line
  })
}

fn cited(lines: [Int]) -> Text {
  different = Set.of(lines).keys().sorted()
  "{if different.size == 1 { "line" } else { "lines" }} {listed(different.map(line => "{line}"))}"
}

fn listed(items: [Text]) -> Text {
  if items.size < 2 { return items.join("") }
  "{items[..items.size - 1].join(", ")} and {items[items.size - 1]}"
}
