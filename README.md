# morris

`morris` is a command for the teacher of a Cotswold morris side. You write your dances in a text
file, as your side dances them. It follows all six dancers through the music, and keeps track of each
one's place, facing and free foot. It then prints a crib sheet for each dancer, draws the set, and
tells you the bar and beat of anything that doesn't work.

## A first dance
In this folder, build the command with `stet release -o out/morris`. Then save these lines as
`first.morris`:

    step double: step step step hop "hands down and up"
    step backstep: step hop

    figure foot up: partners mirror:
      double x2, forward 2
      backstep x4, to home

    figure crossing: together:
      first corners: double x2, facing opposite, to opposite
      others stand

    tune Jig:
      A: 4 bars
      B: 4 bars

    dance First Try:
      tune: Jig
      A: foot up
      B:
        crossing
        mirrored: crossing

The file defines two steps, two figures, a tune and a dance. Check it with this command:

    out/morris check first.morris

It finds that the corners run into each other:

    First Try: 2 problems
      bar 5, beat 4 (B): No. 1 and No. 6 are on one spot (line 9)
      bar 7, beat 4 (B): No. 2 and No. 5 are on one spot (line 9)

To mend both, have the corners pass by the right shoulder. Change line 9 to this:

      first corners: double x2, facing opposite, to opposite, passing right

Now ask for the first dancer's crib sheet:

    out/morris crib first.morris --dancer 1

Each row gives the bar and beat, what to dance, the footfalls, and how the move leaves her:

    First Try: crib sheet for No. 1
    ===============================
      bar.beat  dance                                                   feet         ending

    A: foot up
      1.1       double x2, forward 2                                    L R L hop
      2.1         "hands down and up"                                   R L R hop    up 2 from home, facing up, left free
      3.1       backstep x4, to home                                    L hop R hop
      4.1                                                               L hop R hop  home, facing up, left free

    B: crossing, crossing (mirrored)
      5.1       double x2, facing opposite, to opposite, passing right  L R L hop
      6.1         "hands down and up"                                   R L R hop    place 6, facing down and out, left free
      7.1       stand for 2 bars                                        .            place 6, facing down and out

    First Try: no problems

Leave out `--dancer 1` to get all six sheets.

## The commands
`check` lists the problems, `crib` prints the crib sheets, `diagram` draws the set as the dance goes
on, and `beats` lists each dancer's place, facing and free foot on each beat. You can try them on the
sample file, which has three dances and two sides:

    out/morris check dances/vale.morris
    out/morris crib dances/vale.morris --dance Practice --dancer Bea
    out/morris diagram dances/vale.morris --dance "Vale Corners" --side "Upper Vale"
    out/morris diagram dances/vale.morris --dance Practice --every beat --from 9 --to 10
    out/morris beats dances/vale.morris --dance Practice --side "Nether Vale" --to 2

A command covers every dance, as every side dances it, unless you name one. An option that takes a
value is refused if it's given twice, even with the same value.

After each dance, every command lists that dance's problems. A problem is a figure that overruns its
phrase, a dancer with no instruction or with several, two dancers on one spot, a step onto a foot that
isn't free, or a `renumber` that finds a place empty.

The exit code is 0 if there are no problems, and 1 if there are some. It's 2 if the file or the command
can't be understood. It's 3 if the output was lost, or 141 if that's because a pipe was closed.

## The language

A colon opens a block, whose contents follow on the same line or are indented below. Names may have
spaces, capitals don't matter, definitions come in any order, and `#` begins a comment.

      music       Everyone starts at home, facing up (to the music), on both feet.
     1     2      Neighbours are two paces apart.
     3     4      Dancers who are less than half a pace apart are on one spot.
     5     6      Bars are counted through the whole dance.

### Steps
A step has one footfall for each beat.

| Footfall | Meaning | On a crib sheet |
|-|-|-|
| `step`, `caper` | onto the free foot, or from both feet onto the side's lead foot | `L`, `caper-R` |
| `left`, `right` | onto that foot, which is a problem if the dancer is already on it | `L`, `R` |
| `hop` | on the standing foot | `hop` |
| `jump`, `together`, `stand` | ends on both feet | `jump`, `together`, `.` |
| `hold` | the weight stays where it is | `-` |

A line of footfalls, or a line that uses a step, may end with a note in quotes for the crib sheet.
A mirror leaves whatever a note has in square brackets, and the brackets aren't printed, so
`"go [right] round, left hand up"` mirrors to "go right round, right hand up". The first `]` closes a
`[`, and any other `]` is plain text. A `[` that isn't closed is refused.

In a step of several lines, a line with a note begins a new row of the sheet each time that it's
danced, with its bar and beat. A line that the music doesn't reach shows no note. The move's first row
keeps its name, so a note for that beat goes just below it, and then any note from the line that uses
the step. So with this step, `two bars x2, forward 1 "look up"` has these rows:

    step two bars:
      step step step hop "hands down"
      step step step hop "hands up"

    1.1       two bars x2, forward 1  L R L hop
                "hands down"
                "look up"
    2.1         "hands up"            R L R hop
    3.1         "hands down"          L R L hop
    4.1         "hands up"            R L R hop  up 1 from home, facing up, left free

### Figures
A figure's lines are danced in order. Each names a step or another figure, and `x2` does it twice.
`stand` is a ready-made step of one beat. A step may have directions after commas: the dancer faces
first, and then travels and turns evenly over the whole line.

| Direction | Meaning |
|-|-|
| `facing up`, `down`, `in`, `out`, or a place | `in` is toward the set's centre line |
| `forward 2`, `back 1`, `left 0.5`, `right 1` | paces, by the dancer's facing; they can be combined |
| `up 2`, `down 1`, `in 0.5`, `out 1` | the same, by the set |
| `to home`, `opposite`, `centre`, `place 3` | fixed places; `opposite` is through the centre from home |
| `to partner` | where the partner is as the move begins |
| `passing right`, `passing left` | swerve, so as to pass by that shoulder |
| `half turn left` | also `eighth`, `quarter`, `three-eighths`, `five-eighths`, `three-quarter`, `seven-eighths`, `whole` |
| `half round the set clockwise`, `whole round partner anticlockwise` | a circle about the centre, or about the point halfway to the partner, turning with it |

A dancer who faces a place faces it exactly, from where she is as the move begins. She keeps that
direction, across lines and phrases, until her next `facing`, and turns and circles turn her from it
by eighths. `forward`, `back`, `left` and `right` go by the way that she really faces, so
`facing opposite, forward 4.47` takes No. 1 to place 6. Crib sheets, `beats` and diagrams show the
nearest of eight facings, and `passing` swerves by those.

A circle can go at most an eighth of the way round in a beat, counting the whole line's beats as the
side steps it. So a whole circle needs eight beats, and a half four, and a faster one is refused.
Turns aren't limited.

Each line of `round partner` takes its own halfway point, as it begins. So if the partner stands, two
quarter circles don't end where one half circle does.

| Block | Meaning |
|-|-|
| `together:` | its lines begin on the same beat; `others stand` covers whoever has no part in them |
| `in sequence:` | its lines follow one another, as they do in any block but `together` |
| `twice:`, `3 times:` | repeats it |
| `mirrored:` | swaps left with right (in notes too), and each dancer's part with their partner's |
| `partners mirror:` | the odds dance their own parts of it, and the evens the mirror image of those |
| a role, or a list such as `tops and 3:` | only those dancers dance their parts of it |

A role's block, and `partners mirror`, end with the last move that they keep, and whatever follows
begins then. A wait before or between those moves stays, and standing counts as a move.

A `step` takes the free foot even in a mirror. So partners who mirror each other are on opposite feet
if they begin on both feet, but on the same foot if they begin with the same one free, which
isn't flagged.

The roles are `all` (or `everyone`, `partners`), `odds`, `evens`, `tops`, `middles`, `bottoms` (or
`top partners` and so on), `ends`, `first corners` (1 and 6), `second corners` (2 and 5),
`third corners` (3 and 4), and `1` to `6`. A role stays with its dancers wherever they go, until
the set renumbers.

A line that names a figure is refused if none of the dancers that it's for has a part in that figure,
even to stand. `partners mirror` is for the odds, so it can't name a figure for the evens alone.

### Dancing on from new places
In a corner dance the corners cross once in each chorus, and the next figure is danced from where
they've got to. End the chorus with `renumber`, which says "you're number 6 now". With the steps and
`foot up` of the first dance:

    figure over: double x2, facing opposite, to opposite, passing right

    figure first corners over: together:
      first corners: over
      others stand

    figure chorus:
      first corners over
      mirrored: first corners over
      backstep x2, facing up
      renumber

    tune Corner Jig:
      A: 4 bars
      B: 5 bars

    dance Corner Try:
      tune: Corner Jig
      A: foot up
      B: chorus
      A: foot up
      B: chorus

The sample file's Changing Corners is a whole dance of this kind.

`renumber` takes no beats and moves nobody. Each dancer takes the number of the place that she's less
than half a pace from. From then on, across phrases, a figure goes by the numbers now held: roles,
`home`, `opposite`, `partner`, `in` on the centre line, `others stand` and both mirrors. `place 3` and
`up` stay fixed. Each dance begins with everyone holding her own number.

- It's for the whole set, so it's refused inside `together`, a role's block or `partners mirror`, even
  by way of a named figure. It takes no count, directions or note, and can't name a step or figure.
- Several in one phrase with no beat between them count as the first. One that comes just as the
  phrase's music ends takes effect, and a later one is cut off with the overrun.
- If any place has nobody at it, nobody's number changes. That's a problem, flagged on the beat before
  the `renumber`, or on the first beat of a phrase that it opens.

People stay who they are: names, `--dancer`, the digits in diagrams and the order of dancers go by the
number that each began with. A crib sheet follows one person, with a row such as `now dancing as 6`
where her number changes, and in `beats` and problems she's then `Ann (1) as 6`. Places and facings are
described by the number held on that beat, so the crossing ends at `place 6`, which afterward is `home`.

### Waits
A wait is an unbroken run of one person's standing within one phrase, whichever lines or figures it
comes from, `others stand` included. Her crib sheet gives it one row, with the bar and beat where it
begins, its length, a single `.`, and her place and facing at its end:

    13.1      stand for 4 bars  .  place 6, facing down and out

The length is as many whole bars as its beats make, in that phrase's metre, and then any beats left
over, wherever the bar lines fall: `stand for 3 beats`, or `stand for 2 bars and 1 beat`. A new phrase
begins a new wait, and so does a change of her number.

A step that you've defined is never part of a wait, even if its footfalls are all `stand`. Nor is a
`stand` with a direction or a note. Those keep their own rows.

### Tunes and dances
A tune gives each phrase's length, as `A: 8 bars` (of four beats) or `Slows: 6 bars of 3 beats`. A
dance names its tune, and then has a block for each phrase that's played. The music doesn't wait: a
figure that overruns is cut off, which may cause more problems later, so mend the earliest first.

### Sides
A side's own steps and figures replace those of the same name, wherever they're used. Each line here
is optional, and the lead foot is otherwise the left.

    side Nether Vale:
      dancers: Ann, Bea, Cat, Dot, Eve, Fay
      lead: right
      step double: step hop step hop

`side Upper Vale:` alone, with its colon, dances the shared way. No other block can be empty.

To catch misspellings, a side's own step or figure is refused if it replaces no shared one, and no
dance, shared figure or figure of that side names it. Shared ones may go unused, and a shared figure
that a side replaces isn't checked for that side.

## Limits
- Dancers go straight within a beat, so a circle at the speed limit cuts inside the true one, and can
  hide a meeting. A corner who goes round the set cuts inside by about a sixth of a pace, and a wider
  circle by more. Give the circle more beats to check it more closely.
- A swerve is too narrow to pass a dancer who stands right in the way. Write a move to the side instead.
- `out` doesn't undo an `in` that crossed the centre line, since both go by the side of the set that
  the dancer is on as the move begins.
- A mirror leaves a note's abbreviations, numbers and roles as they are, such as "L hand", "No. 3" and
  "first corners".
- A quote just before `#` ends a note, and the rest is a comment. So `"follow "#2" round"` is printed
  as "follow ".
- Every side dances every dance, so one side can't have a dance of its own. Keep such a dance in a file
  of its own.
- A step whose name spells `stand` with a ligature, as in `ﬆand`, is danced as standing.
- A dance or a figure can last 100,000 beats, and the floor reaches 10,000 paces from the set. Blocks
  nest at most 100 deep, and figures inside figures some 500 deep.
- A figure can give at most 1,200,000 beats of instructions, counting every dancer's. A dance can give
  6,000,000, and so can all of a side's figures together, where a figure counts again each time that
  it's named. Notes don't count, so a long one that's repeated many thousands of times can take
  gigabytes of memory.

## What's proved, and what's tested
A rule that's proved has been shown by the compiler to hold for every dance. A rule that's only tested
has been tried on examples, many of them made at random, so a rare mistake could remain.

### Proved
The proofs cover how moves are combined, danced and checked. They're about runs that finish, so they
don't rule out a crash, or a file being wrongly refused. They rely on three things that are only
tested: reading your file as the right moves in the right order, working out a dancer's place and
facing from a direction, and knowing which foot a footfall frees.

- **Length.** Every figure ends just as its last move does. Parts in sequence add their lengths, a
  repeat multiplies, `together` takes the longest, and `mirrored` and `others stand` change nothing.
  A role, or `partners mirror`, leaves the moves that it keeps on their own beats.
- **Overruns.** One is found just when some dancer's move goes past the end of the phrase.
- **Instructions.** On every beat, each dancer does exactly one thing. A problem is found just when the
  figure has no instruction for her number on that beat, or has several.
- **Numbers.** On every beat, each number is held by exactly one dancer. Everyone begins with her own,
  and numbers change only at a `renumber` that the music reaches, which is never in the middle of a
  move. There everyone takes the number of her place, unless a place is empty. Then, and only then, a
  problem is found and nobody's number changes.
- **Dancing.** If a move is a dancer's only instruction as it begins, she dances it beat by beat until
  it or the phrase ends. With no overrun and no overlap, every move is danced whole, by whoever holds
  its number.
- **Following on.** Each beat begins with the places, facings and free feet that the one before ended
  with, across phrases and renumberings too. The first begins at home, facing up, on both feet.
- **One spot.** Two dancers are found on one spot just when they come within half a pace at some
  moment of a beat, going in straight lines from their places before it to their places after it.
  Those places are to the nearest hundredth of a pace.
- **Circles.** No circle goes more than an eighth in a beat. It's proved that its line has a beat for
  each eighth, and only tested that the circle is spread evenly over those beats.
- **Feet.** A wrong foot is found just when a dancer steps onto the foot that they're standing on.
- **Mirrors.** Mirroring a figure twice gives back the original, notes, renumberings and all. If the
  set begins a mirrored figure as the mirror image of how it began the original, it stays the mirror
  image on every beat: places, facings, free feet and numbers.
- **Messages.** Everything that's found is covered by a message, and nothing else is. A message opens
  with the bar and beat where its problem starts, with bars counted through the whole dance. Two
  dancers who are apart as a beat begins get a new message if they meet in it. The rest of the
  wording, with its names, counts, places and line numbers, is only tested.
- **Waits.** For a crib sheet, each phrase is divided into waits, moves and gaps with no instruction.
  Each begins where the one before it ended, and their lengths add up to the phrase's. A wait ends
  just when the dancer stops waiting, her number changes or the phrase ends. Telling whether a beat
  belongs to a wait, a move or a gap is only tested, and so are the times and lengths that are printed.
- **The verdict.** Unless you name a dance, a side or a dancer, every dance is checked as every side
  dances it. If the file is understood and the output isn't lost, every message is printed, and the
  exit code is 1 if there's any and 0 if there's none. That each message is listed under the right
  dance and side is only tested.

### Only tested
- Tests check that the file is read as it's written, that roles, steps and a side's own ways are looked
  up rightly, that a figure's blocks are put together rightly, and that a name picks the right dance,
  side or dancer.
- They check that a figure is refused if a line's dancers have no part in it, that a side's step or
  figure is refused if nothing uses it, and that every circle that's slow enough is accepted.
- They check which uses of `renumber` are refused, and with what line. It's proved that `together`,
  roles and `partners mirror` are never handed one.
- They check where a direction takes a dancer. Generated moves, and runs of them, are compared with
  plain geometry, and which way `passing` swerves is tried on examples. Dancers on generated spots face
  a place and go as far as it is, and have to end on it.
- They check the wording of a mirrored note, its square brackets, and the labels of phrases.
- They check which row a note is on. Steps of several lines are generated, and their rows are read back.
- They check that the crib sheets, diagrams and tables show the dance that was checked.

Generated dances have up to four phrases of different metres, which may renumber, and a side with
either lead foot and its own steps, figure and names. The tests read their messages and pages back.
Times, moves, feet and numbers are compared with a plain model (src/model.tests), and places and
facings with the dance that was checked. Each is also danced after the set is shuffled and renumbered,
and has to come out the same. A script runs the longest dance through each command, with and without a
`renumber` on every beat, and prints crib sheets with the longest wait, with 50,000 waits and with a
note on every beat.

### Checked as it runs
The limits on a dance's length, a figure's size and nesting, the size of all the figures together and
the floor's reach are checked on every run, and a file that goes past one is refused.

## For programmers
The gate is `stet prove --thorough`, and then `stet test --thorough --scripts`. A module's own tests are
beside it in src/, and src/rules/ has a file of tests for each rule that a teacher would name, such as
waits or renumbering. NOTES.md has the rules that must always hold, and the fine points that this page
leaves out.
