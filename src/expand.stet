// Writes a figure out as a score, with one side's own stepping.
import unicode { name_key }
import ./book { Book, Definition, Side }
import ./figures { Call, Count, Part, nobody_in }
import ./moves { Manner, Step, max_beats }
import ./outline { Mistake }
import ./score { Score }

// Parts that are danced together add instructions without adding beats, so those need a limit of
// their own. This is twice what the longest dance needs.
const max_instructions = 12 * max_beats

// Each use of a figure writes it out again, and is kept, so there's a limit on them all as well.
// This is ten times what the longest dance needs.
const max_written = 60 * max_beats

pub type Expander {
  book: read Book,
  side: read Side,
  figures: Map<Text, Score?> = Map(),  // none while a figure is being written out
  written: Int = 0,                    // beats of instructions so far
}

pub fn Expander.new(book: Book, side: Side) -> Expander { Expander { book, side } }

// Finds the mistakes in the steps and figures, even those that no dance uses yet.
pub fn Expander.check_figures(edit self) {
  for key in @book.definitions.keys() + @side.definitions.keys() {
    definition = @find(key) else panic("the key came from the definitions")
    if definition.body is :figure(body) {
      _ = @figure(definition.name, body, definition.line) catch TooDeep(_) {
        fail too_deep(definition.line)
      }
    }
  }

  if @book.first_unused(@side) is some(own) {
    fail Mistake(
      own.line,
      "'{own.name}' replaces no shared step or figure, and no dance or figure names it",
    )
  }
}

pub fn Expander.score(edit self, part: Part) -> Score {
  @expand(part) catch TooDeep(_) { fail too_deep(part.line) }
}

fn too_deep(line: Int) -> Mistake {
  Mistake(line, "the figures in this one are nested too deeply")
}

fn Expander.find(self, key: Str) -> Definition? {
  @side.definitions.get(key) else @book.definitions.get(key)
}

fn Expander.expand(edit self, part: Part) -> Score {
  max_depth 1000

  match part.form {
    :call(call) => @call(call, part.line)
    :renumber => Score.renumber(part.line)
    :sequence(parts) => @combine(parts, :after, part.line)
    :together(parts, others_stand_line) => {
      var whole = @combine(parts, :alongside, part.line)
      if others_stand_line is some(line) { whole.stand_others(line) }
      whole
    }
    :repeated(times, inner) => @repeated(@expand(inner), times, part.line)
    :only(cast, inner) => {
      whole = @expand(inner)
      check_no_renumber(whole, "a role's block", part.line)
      whole.only(cast)
    }
    :mirrored(inner) => @expand(inner).mirrored()
    :partners_mirror(inner) => {
      whole = @expand(inner)
      check_no_renumber(whole, "'partners mirror'", part.line)
      whole.with_partners_mirroring()
    }
  }
}

fn check_no_renumber(inside: Score, block: Str, block_line: Int) {
  claim succeeds == inside.renumbers.is_empty()

  line = inside.renumbers.values().first() else return
  fail Mistake(
    line,
    "'renumber' is for the whole set, so it can't be inside {block} (line {block_line})",
  )
}

type Joining = after | alongside

fn Expander.combine(edit self, parts: [Part], joining: Joining, line: Int) -> Score {
  claim if succeeds and joining is :alongside { result.renumbers.is_empty() }

  var whole = Score.empty(), instructions = 0
  for part in parts {
    next = @expand(part)
    match joining {
      :after => whole.add_after(next)
      :alongside => {
        check_no_renumber(next, "'together'", line)
        whole.add_alongside(next)
      }
    }

    instructions += instructions_in(next)
    check_size(whole.beats, instructions, part.line)
  }

  whole
}

fn Expander.call(edit self, call: Call, line: Int) -> Score {
  :defined(name) = call.name else return @step(moves.stand, call, line)
  definition =
    @find(name_key(name)) else fail Mistake(line, "there's no step or figure called '{name}'")
  match definition.body {
    :step(step) => @step(step, call, line)
    :figure(body) => {
      if call.manner != Manner {} or not call.notes.is_empty() {
        fail Mistake(line, "'{name}' is a figure, and only a step takes directions or a note")
      }

      // Everyone has a part in a `renumber`.
      once = @figure(definition.name, body, line)
      if once.renumbers.is_empty() and not once.cues.any(cue => call.cast.has(cue.number)) {
        fail Mistake(line, "'{name}' has a part for {nobody_in(call.cast)}")
      }

      @count_written(room_for(once), line)
      @repeated(once, call.count, line)
    }
  }
}

fn Expander.step(edit self, step: Step, call: Call, line: Int) -> Score {
  if call.manner.travel is not none and step.footfalls.all(footfall => footfall is :stand) {
    fail Mistake(line, "a dancer can turn while standing, but needs a step to travel")
  }

  beats = step.footfalls.size * call.count
  if call.manner.travel is some(:round(_, turn)) and turn.amount.eighths > beats {
    fail Mistake(
      line,
      "an eighth of a circle in a beat is the most, so this one needs {turn.amount.eighths} beats, and has {beats}",
    )
  }

  check_size(beats, 6 * beats, line)
  @count_written(6 * beats, line)
  Score.of(step.danced(call.count, @side.lead, call.manner, call.notes), line)
}

fn Expander.figure(edit self, name: Str, body: Part, line: Int) -> Score {
  if @figures.get(name) is some(known) {
    return known else fail Mistake(line, "'{name}' is part of itself, so it would never end")
  }

  @figures[name] = none
  var whole = @expand(body)
  whole.name_as(name)
  @figures[name] = whole
  whole
}

fn Expander.repeated(edit self, once: Score, times: Count, line: Int) -> Score {
  // A lone `renumber` counts once however often it's repeated, and no limit would bound that work.
  if once.beats == 0 { return once }

  check_size(once.beats * times, instructions_in(once) * times, line)
  @count_written(room_for(once) * (times - 1), line)
  once.repeated(times)
}

fn Expander.count_written(edit self, instructions: Int, line: Int) {
  @written += instructions
  if @written > max_written {
    fail Mistake(
      line,
      "the figures so far give more than {max_written} beats of instructions in all",
    )
  }
}

// This leaves room for all six, since `others stand` can give a part to those who have none.
fn room_for(written: Score) -> Int { max(instructions_in(written), 6 * written.beats) }

fn instructions_in(written: Score) -> Int { written.cues.sum(cue => cue.move.beats()) }

fn check_size(beats: Int, instructions: Int, line: Int) {
  if beats > max_beats {
    fail Mistake(line, "a figure can't be longer than {max_beats} beats")
  }

  if instructions > max_instructions {
    fail Mistake(line, "a figure can't give more than {max_instructions} beats of instructions")
  }
}
