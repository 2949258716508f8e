# Reviews

## 2027-01-08, of 26ff35f

Two small bugs, both from odd typing. I found none in timing, meetings, feet, numbers or waits.

### What I tried
- 2,500 random dances with waits, overlaps, overruns, mirrors and `renumber`, in mixed metres. On
  every sheet the rows follow on, fill their phrase and agree with `beats`, and mirroring twice prints
  the same sheets.
- 2,500 damaged or shortened copies of the sample, with no crash. Also CR LF, Latin-1, UTF-16,
  invisible characters, a link, a doubled file, a sheet piped back in, and a full disk.
- 100,000 beats as one move, one wait, one bar, 100,000 phrases and 50,000 figures, each in under two
  seconds for any command. 103 dances for 22 sides take under five.
- By hand: waits that are cut off or overlapped, `passing` backward and sideways, and odd names and notes.

### Bugs
Each input follows these lines:

    step walk: step
    tune T: A: 1 bar

**1. A mirror garbles "anti  clockwise" if it has two spaces.**

    dance D:
      tune: T
      A: partners mirror: walk x4 "turn anti  clockwise"

`crib --dancer 2` should say "turn clockwise", as it does with one space, since No. 2 mirrors No. 1.
It says "turn anti  anticlockwise", with "no problems". "anti - clockwise" and "anti—clockwise" are
garbled in the same way.

**2. A step that's called `ﬆand` is accepted, and never danced.** The name begins with the ligature
U+FB06, and `ſtand` (U+017F) does the same. A teacher is unlikely to meet this.

    step ﬆand: jump
    dance D:
      tune: T
      A: ﬆand x4

It should be refused like `step stand`, or else danced as four jumps, since README.md says that a step
you've defined is never part of a wait. `crib` says `stand for 1 bar`, with "no problems".

### For the owner to decide
Each of these follows README.md or NOTES.md, or isn't settled by them, but could hurt a teacher.

- **A circle at the speed limit can hide a meeting.** While the others stand, dance `3: walk, out 1.6`
  and then `1: walk x2, quarter round the set anticlockwise`. The true circle comes 0.36 paces from
  No. 3, but there are "no problems". With `walk x4`, the meeting is flagged.
- **A mirror leaves abbreviations and other words for a direction.** With `partners mirror`, the evens
  get "L hand up, RH down, turn sunwise" unchanged and unwarned, while their feet are swapped.
- **A quote before `#` loses the rest of a note.** `walk x4 "follow "#2" round"` prints "follow ",
  unwarned, since the rest is a comment. Any other quote inside a note is refused.
- **A step's notes aren't beside their own lines.** If a step has a bar with "hands down" and then a
  bar with "hands up", the sheet has "hands down" beside the second bar, and "hands up" below it.
- **A wait with a note or a direction is still dots.** `stand x8 "watch No. 2"` has two rows of them,
  which is what the last ticket wanted rid of. This is the first question in NOTES.md.
- **Notes don't count toward the size limits.** `100000 times: walk` with a note of 1,000 characters
  is a file of about 1 KB, and `check` takes 3 GB of memory for it.
