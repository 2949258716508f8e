# Notes

## Open questions about the spec
None.

## Rules that must always hold
1. On every beat, each number is held by exactly one dancer, and she has exactly one instruction,
   even if it is to stand. If I gave someone none, or two, I'm told the bar and beat.
2. Mirroring a figure twice gives back the original, notes and all, even if it renumbers.
3. A mirrored figure looks like the original in a mirror: places, facings, feet and numbers, if it
   starts from their mirror image.
4. An overrun is flagged, with the bar and beat, just when some dancer's move goes past the end of
   the phrase.
5. Two dancers never share a spot, or pass through each other, without my being told the bar and
   beat.
6. Nobody is told to step onto the foot that they're standing on without my being told.
7. The crib sheets and the diagrams show the dance that was checked, and leave nobody out.
8. No circle is accepted that goes more than an eighth in a beat.
9. Renumbering moves nobody. Each person's place, facing and free foot carry straight on, and her
   sheet follows her from start to end.
10. A `renumber` that the music reaches gives everyone the number of the place that she's at, or
    else changes nobody's, and I'm told the bar and beat. Nothing else changes a number.
11. Under each heading of a crib sheet, the lengths of the waits and the footfalls of the other rows
    add up to the phrase's length.
12. Each row's bar and beat is where the music has got to after the rows before it.
13. A dancer who faces a place, and goes forward as far as it is from her, ends on it.
14. On a crib sheet, the note on each line of a step of several lines is at the bar and beat where
    that line begins, every time that it's danced.

## Other rules that a user would notice
- A dancer who isn't mentioned on a beat is flagged, and stands through it.
- `round partner` circles the halfway point even if the partner stands, so the two can meet.
- A `stand` with a direction or a note makes two waits of the standing on either side of it.
- A mirror is only ever from left to right. Partners who mirror each other on the same foot aren't
  flagged.
- If two moves overlap, the one that begins first (or else is written first) is danced whole, and
  the other is left out. The dancer stands through any of it that's left, and only the overlap is
  flagged.
- An overrun is flagged on the phrase's last beat. A meeting on one spot is flagged on the beat where
  it begins, and again in each new phrase for as long as it lasts. It ends as soon as the two are
  half a pace apart, so there can be a new one on the very next beat.
- The playings of a repeated phrase are labelled `A1`, `A2` and so on. If one of those is the name of
  another phrase in the dance, all its repeated phrases are labelled like `A #1` instead.
- A problem that lasts several beats, or that several dancers share, is one message. But each
  `renumber` that can't be done has its own, even if two are flagged on one beat.
- A `renumber` that ends a phrase and one that opens the next both count.
- `all:`, `everyone:` and `partners:` are roles' blocks, so `renumber` is refused in them too. That
  refusal gives the `renumber`'s line, and then the block's.
- `renumber` with a count (even `x1`), directions or a note, or as a name, is refused anywhere in the
  file, whichever dance or side is asked for.
- A figure may be nothing but `renumber`. It has no moves, so no heading names it.
- If a step has one line, or no notes of its own, the notes of a move go below its name, beside its
  later bars while there are any. They're about the whole move, whichever bar they're beside.
- A crib sheet's heading also names moves that are cut off. Those that never begin go by the numbers
  held once the phrase is over.
- Standing for want of an instruction isn't part of a wait. It reads `stand (see the problems)`, with
  a dot for each beat. Like a wait, it's split by a `renumber` only if her own number changes.
- A wait counts only the beats that the music has. If the phrase ends partway through its last
  `stand`, its length is followed by `(cut off)`.
- The refusal of a move that leaves the floor names the person, without any `as 6`.
- Places are checked and printed to the nearest hundredth of a pace. That rounding isn't carried into
  the next move, so a diagonal, or a circle round the set, ends in the same place however it's
  divided up.
- Facing the spot that you're on, to the nearest hundredth of a pace, changes nothing.
- On the centre line, `in` is the way that's in from the home of the number that she holds.
- `passing` swerves a third of a pace at the middle of the move, so a one-beat move can't swerve.
- In a note, a mirror swaps the words `left` and `right`, also with the ending `ward`, `wards`,
  `hand`, `handed`, `foot`, `footed` or `most`. It swaps `clockwise` with `anticlockwise`, which may
  be spelled as `anti` or `counter`, then any run of spaces, hyphens or dashes, then `clockwise`. A
  minus sign counts as a dash. A square bracket ends a word.
- A `[` inside a note's square brackets is printed, like anything else there. One that isn't closed
  is refused anywhere in the file, whichever side is asked for.
- A step that's all `stand` can turn but not travel. Any other step travels on all of its beats, even
  on a `hold`.
- A hop from both feet frees the lead foot.
- Every kind of space counts as one plain space, except that a tab in an indent only lines up with a
  tab. A line ends with LF or CR LF, and any other kind of line break is refused, even in a comment.
- Every figure is checked for unknown names, fast circles and roles with no part, for each side
  that's asked for, even if no dance uses it. But a shared figure that a side replaces isn't checked
  for that side. Only the first mistake in a file is reported.
- For a side's own step or figure to count as named, any dance or shared figure will do: even a dance
  that isn't asked for, or a figure that's unused or that the side replaces. Only the sides that are
  asked for are checked.
- The dancers that a line is for go by the blocks around it in its own figure or phrase. So
  `tops: hey` is accepted even if one of the hey's lines names a figure for the bottoms alone.
- In a diagram, a dancer who would cover another is moved to the right. A phrase that ranges over
  more than twelve paces is drawn smaller.
- Blocks nest at most 100 deep, and figures inside figures some 500 deep. A figure can give at most
  1,200,000 beats of instructions, counting every dancer's. A dance can give 6,000,000, and so can
  all of a side's figures together, where a figure counts again each time that it's named.
