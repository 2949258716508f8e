# Reviews

## 2027-01-08, of 26ff35f

Two small bugs, both from odd typing. I found none in timing, meetings, feet, numbers or waits.

### What I tried
- 2,500 random dances with waits, overlaps, overruns, mirrors and `renumber`, in mixed metres. On
  every sheet the rows follow on, fill their phrase and agree with `beats`, and mirroring twice prints
  the same sheets.
- 2,500 damaged or shortened copies of the sample, with no crash. Also CR LF, Latin-1, UTF-16,
  invisible characters, a link, a doubled file, a sheet piped back in, and a full disk.
- 100,000 beats as one move, one wait, one bar, 100,000 phrases and 50,000 figures, each in under two
  seconds for any command. 103 dances for 22 sides take under five.
- By hand: waits that are cut off or overlapped, `passing` backward and sideways, and odd names and notes.

### Bugs
Each input follows these lines:

    step walk: step
    tune T: A: 1 bar

**1. A mirror garbles "anti  clockwise" if it has two spaces.**

    dance D:
      tune: T
      A: partners mirror: walk x4 "turn anti  clockwise"

`crib --dancer 2` should say "turn clockwise", as it does with one space, since No. 2 mirrors No. 1.
It says "turn anti  anticlockwise", with "no problems". "anti - clockwise" and "anti—clockwise" are
garbled in the same way.

**2. A step that's called `ﬆand` is accepted, and never danced.** The name begins with the ligature
U+FB06, and `ſtand` (U+017F) does the same. A teacher is unlikely to meet this.

    step ﬆand: jump
    dance D:
      tune: T
      A: ﬆand x4

It should be refused like `step stand`, or else danced as four jumps, since README.md says that a step
you've defined is never part of a wait. `crib` says `stand for 1 bar`, with "no problems".

### For the owner to decide
Each of these follows README.md or NOTES.md, or isn't settled by them, but could hurt a teacher.

- **A circle at the speed limit can hide a meeting.** While the others stand, dance `3: walk, out 1.6`
  and then `1: walk x2, quarter round the set anticlockwise`. The true circle comes 0.36 paces from
  No. 3, but there are "no problems". With `walk x4`, the meeting is flagged.
- **A mirror leaves abbreviations and other words for a direction.** With `partners mirror`, the evens
  get "L hand up, RH down, turn sunwise" unchanged and unwarned, while their feet are swapped.
- **A quote before `#` loses the rest of a note.** `walk x4 "follow "#2" round"` prints "follow ",
  unwarned, since the rest is a comment. Any other quote inside a note is refused.
- **A step's notes aren't beside their own lines.** If a step has a bar with "hands down" and then a
  bar with "hands up", the sheet has "hands down" beside the second bar, and "hands up" below it.
- **A wait with a note or a direction is still dots.** `stand x8 "watch No. 2"` has two rows of them,
  which is what the last ticket wanted rid of. This is the first question in NOTES.md.
- **Notes don't count toward the size limits.** `100000 times: walk` with a note of 1,000 characters
  is a file of about 1 KB, and `check` takes 3 GB of memory for it.

## 2027-01-08, second review, of 1ba1ee6

Three small bugs, each a case where the program and README.md or NOTES.md disagree. The code hasn't
changed since the review above, so its two bugs still stand. I didn't check what's called proved.

### What I tried
That review compared the pages with each other, so I compared them with a separate model, written in
Python from README.md and NOTES.md after reading the code.

- 6,000 random files with every kind of block and direction, `renumber`, and a side's own lead, steps
  and figures. The program refused just the 2,520 that the model did. In 3,459 others they agreed on
  every number, place, facing and foot, and on each meeting, gap, overrun and failed `renumber`. The
  diagrams, with `--every`, `--from` and `--to`, had the right facings and order of dancers. I stopped
  comparing the last 21 at a place that was a hundredth out, in dances that round an exact half.
- The command line (odd names, huge bar numbers, repeated options, a pipe, a closed output), and
  README.md's two dances.
- 18 extreme files through each command, such as 100,000 lines in one `together`, 500 sides and 2,000
  dances. None crashed. All took four seconds or less, except 100,000 beats inside 90 mirrors (24).

### Bugs
Each input follows these lines:

    step walk: step
    tune T: A: 1 bar

**1. A circle round a standing partner ends somewhere else when it's divided up.**

    dance D:
      tune: T
      A: together:
        1: twice: walk x2, quarter round partner clockwise
        others stand

NOTES.md says that a circle "ends in the same place however it's divided up". Written as
`walk x4, half round partner clockwise`, it ends at place 2, and the meeting with No. 2 is flagged.
These two quarters end "up 1 and in 2 from home", with "no problems", and four eighths end at "up 1.46
and in 2". If each line is meant to have its own halfway point, it's NOTES.md that's wrong.

**2. A side with no lines is refused.**

    dance D:
      tune: T
      A: walk x4
    side Upper Vale:
    side Nether Vale: lead: right

Both sides should be checked, since README.md says of a side that "each line here is optional". A
teacher needs this for a side that dances the shared way, which isn't shown once any side is named.
`check` exits with 2: "line 6: nothing follows this colon, or is indented below it". It's refused
without the colon too.

**3. A shared figure isn't checked if the side replaces it.**

    figure f: wlak x4
    dance D:
      tune: T
      A: f
    side S: figure f: walk x4

Line 3 should be refused, since NOTES.md says that every figure is checked for unknown names "even if
no dance uses it". `check` says "D (S): no problems". No sheet is wrong, so this does little harm.

### For the owner to decide
Each of these follows README.md or NOTES.md, or isn't settled by them, but could hurt a teacher.

- **`facing` a place and then `forward` misses that place.** With the others standing,
  `first corners: walk x4, facing centre, forward 2.2` has "no problems", while `to centre` is a
  meeting. They go by the nearest of eight facings, which is 18° off for a corner. Likewise
  `facing opposite, forward 4.5, passing right` runs them into the middles.
- **`out` doesn't undo `in` across the centre line.** For No. 3, `up 1, in 1.5` and then `out 1.5`
  ends "up 1 and in 3 from home", beyond the evens' line, with "no problems".
- **Nobody can pass a dancer who stands in her line.** `1: walk x4, facing in, in 4, passing right` is
  a meeting with No. 2, since a swerve is a third of a pace and a spot is a half.
- **A mirror leaves the numbers and roles in a note.** Mirrored, `facing place 3 "face No. 3"` gives
  No. 2 `facing place 4` above "face No. 3", unwarned.
- **One side can't have a dance of its own.** If a dance names a step that only side S has, then plain
  `check`, and `check --side R` too, exit with 2 and report on no dance.
- **`--dance Bad --dance Good` checks only Good**, and exits with 0 however wrong Bad is.
