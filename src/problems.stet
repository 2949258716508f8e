// Puts faults into words. A fault that lasts for several beats, or that several dancers share, is
// reported once.
part lemmas/problems

import ./book { Side }
import ./dancers { Dancer }
import ./faults { Edge, Fault, begins_afresh, faults_at, is_faultless, is_fresh, is_real }
import ./floor { Hand }
import ./numbers { empty_places }
import ./passages { Passage }
import ./score { figure_names }

// What a message says, apart from when it happens and whom it happens to.
type Complaint =
  | no_instruction
  | several_instructions(lines: List<Int>)
  | wrong_foot(foot: Hand, line: Int)
  | one_spot(Dancer, Dancer)
  | cannot_renumber(Edge)
  | overrun

type Problem { start: Size, beats: Size, complaint: Complaint, who: List<Dancer> }

// Returns a line for each problem, in the order of the music.
pub fn describe_all(passages: [Passage], side: Side) -> List<Text> {
  claim result.is_empty() == is_faultless(passages)
  claim every passage in passages {
    every problem in problems_of(passage) { result.has(describe(problem, passage, side)) }
  }

  // No line is made up.
  claim every line in result {
    any passage in passages {
      any problem in problems_of(passage) { line == describe(problem, passage, side) }
    }
  }

  passages.flat_map(
    passage => problems_of(passage).map(problem => describe(problem, passage, side))
  )
}

fn problems_of(passage: Passage) -> List<Problem> {
  claim tell_every_fault(result, passage)
  claim result.is_empty() == faults.has_no_fault(passage) by {
    silence_means_no_fault(result, passage)
  }

  join_dancers(join_beats(passage))
}

fn join_beats(passage: Passage) -> List<Problem> {
  claim tell_every_fault(result, passage)

  var problems = List<Problem>(), latest = Map<Fault, Size>()
  for beat in 0..passage.frames.size {
    invariant is_index(latest, problems) and tell_faults_until(problems, passage, beat, [])

    found = faults_at(passage, beat)
    for position, fault in found {
      invariant is_index(latest, problems)
      invariant tell_faults_until(problems, passage, beat, found[..position])

      problem = problem_of(fault, passage, beat)
      if latest.get(fault) is some(index)
          and problems[index].runs_into(problem)
          and not is_fresh(fault, passage.frames[beat]) {
        problems[index].beats += 1
      } else {
        latest[fault] = problems.size
        problems.push(problem)
      }
    }
  }

  problems
}

fn Problem.runs_into(self, next: Problem) -> Bool {
  @start + @beats == next.start and @complaint == next.complaint
}

// Problems that agree in their start, their length and their complaint share a message.
type Occasion = (Int, Int, Complaint)

fn Problem.occasion(self) -> Occasion { (@start, @beats, @complaint) }

fn join_dancers(problems: [Problem]) -> List<Problem> {
  claim says_all_of(result, problems) and says_all_of(problems, result)

  var joined = Map<Occasion, Problem>()
  for index, problem in problems {
    invariant every occasion, each in joined {
      each.occasion() == occasion and says(problems[..index], each)
    }

    invariant every done in problems[..index] {
      joined.get(done.occasion()) is some(each)
        and every dancer in done.who { each.who.has(dancer) }
    }

    joined.get_or_insert(problem.occasion(), Problem { ..problem, who: [] }).who.extend(problem.who)
  }

  joined.values()
}

fn problem_of(fault: Fault, passage: Passage, beat: Size) -> Problem {
  claim result.start == beat and result.beats == 1 and result.is_only_about(fault)

  frame = passage.frames[beat]
  cues = passage.score.cues
  found: (Complaint, List<Dancer>) = match fault {
    :no_instruction(dancer) => (:no_instruction, [dancer])
    :several_instructions(dancer) => {
      (:several_instructions(frame.action(dancer).given.map(index => cues[index].line)), [dancer])
    }
    :wrong_foot(dancer) => {
      action = frame.action(dancer)
      foot = action.wrong_foot() else panic("the fault says that the foot is wrong")
      index = action.cue else panic("a dancer with no cue only stands")
      (:wrong_foot(foot, cues[index].line), [dancer])
    }
    :one_spot(a, b) => (:one_spot(a, b), [a, b])
    :cannot_renumber(edge) => (:cannot_renumber(edge), [])
    :overrun => (:overrun, [])
  }

  Problem { start: beat, beats: 1, complaint: found.0, who: found.1 }
}

fn describe(problem: Problem, passage: Passage, side: Side) -> Text {
  claim gives_time(result, passage, problem.start)

  who = if problem.who.size == 6 {
    "all six"
  } else {
    listed(problem.who.map(dancer => side.label_as(dancer, passage.numbers_on(problem.start))))
  }

  have = if problem.who.size == 1 { "has" } else { "have" }
  span = problem.beats.with_noun("beat", "beats")
  what = match problem.complaint {
    :no_instruction => "{who} {have} no instruction for {span} (line {passage.line})"
    :several_instructions(lines) =>
      "{who} {have} {lines.size} instructions at once for {span} ({cited(lines)})"
    :wrong_foot(foot, line) => "{who} {have} the {foot.other().name} foot free, and can't step on the {foot.name} (line {line})"
    :one_spot(_, _) => "{who} are on one spot ({cited(lines_danced(problem, passage))})"
    :cannot_renumber(edge) => describe_renumber(passage, problem.start, edge)
    :overrun => describe_overrun(passage)
  }

  time = passage.time_of(problem.start)
  "bar {time.bar}, beat {time.beat} ({passage.label}): {what}"
}

spec fn gives_time(line: Str, passage: Passage, beat: Int) -> Bool {
  per_bar = passage.phrase.beats_per_bar
  line.starts_with("bar {passage.first_bar + beat / per_bar}, beat {beat % per_bar + 1} (")
}

fn describe_renumber(passage: Passage, beat: Size, edge: Edge) -> Text {
  tried = faults.renumber_beside(passage, beat, edge) else panic("the fault says that there's one")
  empty = empty_places(tried.spots)
  "can't renumber, as nobody is at {numbered("place", empty.map(place => Int(place)))} (line {tried.line})"
}

fn describe_overrun(passage: Passage) -> Text {
  (needed, music) = (passage.score.beats, passage.frames.size)
  names = figure_names(passage.score.cues.filter(cue => cue.end() > music))
  excess = (needed - music).with_noun("beat", "beats")
  "the phrase is overrun by {excess}, cutting off {listed(names)}: {needed} are written, and the music has {music} (line {passage.line})"
}

// Returns the lines that these dancers are following, or the phrase's line if they have none.
fn lines_danced(problem: Problem, passage: Passage) -> List<Int> {
  problem.who.map(dancer => {
    index = passage.frames[problem.start].action(dancer).cue else return passage.line
    passage.score.cues[index].line
  })
}

fn cited(lines: [Int]) -> Text { numbered("line", Set.of(lines).keys().sorted()) }

// Returns "line 4", or "lines 4 and 5".
fn numbered(noun: Str, items: [Int]) -> Text {
  "{noun}{if items.size == 1 { "" } else { "s" }} {listed(items.map(item => "{item}"))}"
}

fn listed(items: [Text]) -> Text {
  if items.size < 2 { return items.join("") }
  "{items[..items.size - 1].join(", ")} and {items[items.size - 1]}"
}
