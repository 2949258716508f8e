# Notes

## Rules that must always hold
1. Every dancer has exactly one instruction on each beat, even if it is to stand. If she was given
   none, or several, the teacher is told the bar and beat.
2. On every beat, each number is held by exactly one dancer. Only a `renumber` that the music reaches
   changes them. It gives everyone the number of the place that she's at, or else it changes nobody's,
   and the teacher is told the bar and beat. It moves nobody: each person's place, facing and free
   foot carry straight on, and her sheet follows her from start to end.
3. Mirroring a figure twice gives back the original, notes and all, even if it renumbers. Mirrored
   once, it looks like the original in a mirror, in places, facings, feet and numbers, if it starts
   from their mirror image.
4. An overrun is flagged, with the bar and beat, just when some dancer's move goes past the end of
   the phrase.
5. Two dancers never share a spot, or pass through each other, unless the teacher is told the bar
   and beat. A dancer's path is taken to be straight within each beat.
6. Nobody is told to step onto the foot that she's standing on, unless the teacher is told.
7. No circle is accepted that goes more than an eighth in a beat.
8. A dancer who faces a place, and goes forward as far as it is from her, ends on it.
9. The crib sheets and the diagrams show the dance that was checked, and leave nobody out.
10. Under each heading of a crib sheet, each row's bar and beat is where the waits and footfalls
    above it have brought the music, and together they fill the phrase. The note on each line of a
    step of several lines is at the bar and beat where that line begins, every time that it's danced.

## Other rules that a user would notice

### Reading a file
- Every kind of space counts as one plain space, except that a tab in an indent only lines up with a
  tab. A line ends with LF or CR LF, and any other kind of line break is refused, even in a comment.
- Only the first mistake in a file is reported. A note's unclosed `[`, and `renumber` as a name or
  with a count (even `x1`), directions or a note, are found whichever dance or side is asked for.
- No step or figure can be called `stand` or `others stand`, hold a comma, or end like `x2`.
- Every figure is checked for unknown names, fast circles and roles with no part, even if no dance
  uses it, but only for the sides that are asked for. Only those are checked for an unused step or
  figure of their own, and there any dance or shared figure counts as naming it: even a dance that
  isn't asked for, or a figure that's unused or that the side replaces.
- The dancers that a line is for go by the blocks around it in its own figure or phrase. So
  `tops: hey` is accepted even if one of the hey's lines names a figure for the bottoms alone.

### Dancing
- If two moves overlap, the one that begins first (or else is written first) is danced whole, and
  the other is left out. The dancer stands through any of it that's left, and only the overlap is
  flagged.
- Places are checked and printed to the nearest hundredth of a pace. That rounding isn't carried into
  the next move, so a diagonal, or a circle round the set, ends in the same place however it's
  divided up.
- Facing the spot that you're on, to the nearest hundredth of a pace, changes nothing.
- On the centre line, `in` is the way that's in from the home of the number that she holds.
- `passing` swerves a third of a pace at the middle of the move, so a one-beat move can't swerve.
- A step that's all `stand` can turn but not travel. Any other step travels on all of its beats, even
  on a `hold`.
- A hop from both feet frees the lead foot.
- A `renumber` that ends a phrase and one that opens the next both count.
- A figure may be nothing but `renumber`. It has no moves, so no heading names it.

### Messages
- An overrun is flagged on the phrase's last beat. A meeting on one spot is flagged on the beat where
  it begins, and again in each new phrase for as long as it lasts.
- A problem that lasts several beats, or that several dancers share, is one message. But each
  `renumber` that can't be done has its own, even if two are flagged on one beat.
- The refusal of a `renumber` inside a block, such as `all:`, gives its line and then the block's.
- The refusal of a move that leaves the floor names the person, without any `as 6`.

### Sheets and diagrams
- The playings of a repeated phrase are labelled `A1`, `A2` and so on. If one of those is the name of
  another phrase in the dance, all its repeated phrases are labelled like `A #1` instead.
- A crib sheet's heading also names moves that are cut off. Those that never begin go by the numbers
  held once the phrase is over.
- A dancer with no instruction stands, but that isn't part of a wait. It reads
  `stand (see the problems)`, with a dot for each beat. Like a wait, it's split by a `renumber` only
  if her own number changes.
- A wait counts only the beats that the music has. If the phrase ends partway through its last
  `stand`, its length is followed by `(cut off)`.
- If a step has one line, or no notes of its own, the notes of a move go below its name, beside its
  later bars while there are any. They're about the whole move, whichever bar they're beside.
- In a note, a mirror swaps the words `left` and `right`, also with the ending `ward`, `wards`,
  `hand`, `handed`, `foot`, `footed` or `most`. It swaps `clockwise` with `anticlockwise`, which may
  be spelled as `anti` or `counter`, then any run of spaces, hyphens or dashes, then `clockwise`. A
  minus sign counts as a dash. A square bracket ends a word, and a `[` inside square brackets is
  printed.
- In a diagram, a dancer who would cover another is moved to the right. A phrase that ranges over
  more than twelve paces is drawn smaller.
