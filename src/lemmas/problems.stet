// The terms in which it's proved that joining problems loses no fault, and makes none up.
part of problems

// The problems cover just the beats and dancers that have faults, and a fresh fault begins one.
spec fn tell_every_fault(problems: [Problem], passage: Passage) -> Bool {
  (every problem in problems { problem.is_about_something() }) and every beat: Size, fault: Fault {
    is_told(problems, beat, fault) == is_real(passage, beat, fault)
      and (is_told_from(problems, beat, fault) or not begins_afresh(passage, beat, fault))
  }
}

proof fn silence_means_no_fault(problems: [Problem], passage: Passage) {
  require tell_every_fault(problems, passage)

  claim problems.is_empty() == faults.has_no_fault(passage)

  // If there's a problem, its first beat has a fault.
  if problems.first() is some(first) {
    prove every fault: Fault {
      if first.is_about(fault) { is_real(passage, first.start, fault) }
    }
  }
}

spec fn is_told(problems: [Problem], beat: Int, fault: Fault) -> Bool {
  any problem in problems {
    problem.is_about(fault) and problem.start <= beat < problem.start + problem.beats
  }
}

spec fn is_told_from(problems: [Problem], beat: Int, fault: Fault) -> Bool {
  any problem in problems { problem.is_about(fault) and problem.start == beat }
}

spec fn Problem.is_about(self, fault: Fault) -> Bool {
  match fault {
    :no_instruction(dancer) => @complaint is :no_instruction and @who.has(dancer)
    :several_instructions(dancer) => @complaint is :several_instructions(_) and @who.has(dancer)
    :wrong_foot(dancer) => @complaint is :wrong_foot(_, _) and @who.has(dancer)
    :one_spot(a, b) => @complaint == :one_spot(a, b)
    :cannot_renumber(edge) => @complaint == :cannot_renumber(edge)
    :overrun => @complaint is :overrun
  }
}

spec fn Problem.is_only_about(self, fault: Fault) -> Bool {
  every other: Fault { @is_about(other) == (other == fault) }
}

spec fn Problem.is_about_something(self) -> Bool {
  @beats > 0 and any fault: Fault { @is_about(fault) }
}

// The same as `tell_every_fault`, for the beats before this one and the faults `seen` on it.
spec fn tell_faults_until(problems: [Problem], passage: Passage, beat: Int, seen: [Fault]) -> Bool {
  (every problem in problems { problem.is_about_something() })
    and every earlier: Size, fault: Fault {
      if earlier < beat or (earlier == beat and seen.has(fault)) {
        is_told(problems, earlier, fault) == is_real(passage, earlier, fault)
          and (is_told_from(problems, earlier, fault) or not begins_afresh(passage, earlier, fault))
      } else {
        not is_told(problems, earlier, fault)
      }
    }
}

spec fn is_index(latest: Map<Fault, Size>, problems: [Problem]) -> Bool {
  every fault, index in latest {
    index < problems.size and problems[index].is_only_about(fault)
  }
}

spec fn says_all_of(problems: [Problem], others: [Problem]) -> Bool {
  every other in others { says(problems, other) }
}

// Whether the problems make the other's complaint, on the same beats, of each of its dancers.
spec fn says(problems: [Problem], other: Problem) -> Bool {
  (any problem in problems { problem.occasion() == other.occasion() })
    and every dancer in other.who {
      any problem in problems {
        problem.occasion() == other.occasion() and problem.who.has(dancer)
      }
    }
}
