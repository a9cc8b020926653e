# Notes

## Open questions about the spec

None.

## Rules that must always hold

1. No block update is ever applied twice.
2. A run that's interrupted and resumed ends with the same bytes, in the work file and in the
   report, as one that isn't. This needn't cover a failed sync that's followed by both a kill and a
   design change.
3. The figures that are reported are those of the design as it's written now, so every block that a
   changed beam affects is recalculated. Under `--case`, they're those of that load case alone, and no
   other load case or combination changes them.
4. Finished blocks that a kill or a design change leaves valid are kept, though one that a change
   moves in the file may be redone. One factorization serves every loading, so no change to loads,
   weights, load cases, combinations or `--case` redoes a block.
5. An unstable structure is reported without movement figures, also under `--case`. That includes one
   in which a beam tilts by more than 0.1, or a joint turns by more than 100 mrad about x, y or z, in
   any loading or in the load case that `--case` shows. It also includes one with a moment that
   nothing holds, unless that cancels by rule 6.
6. Moments that nothing holds cancel if those on one joint, about one axis and in one load case have a
   sum whose size is at most 1e-12 of their sizes added up. The report is then as if those lines
   weren't there, in every loading and under `--case`.
7. A file that isn't a work file is never overwritten. This can't cover one that's copied over the
   work file during a run.
8. No force at any point of any beam, in any loading, lies outside the envelope by more than
   rounding, and each of its figures is reached in the loading that it names.
9. A `#` never cuts a word short without a refusal.

## Other rules

### The design file and the command line

- A design is UTF-8, and its lines end in LF or CR LF. Any other line break between two pieces of
  text, such as a bare CR, is refused, even in a comment.
- A no-break space is part of a word, so a `#` right after one is refused.
- The message for an unknown keyword lists all ten keywords.
- A design needs at least one beam. Several loads or supports on one joint add up.
- A beam whose length or stiffness is outside 1e-50 to 1e50 (in m and kN) is refused.
- A combination can't name another one. A load below a `combination` line still belongs to the last
  `case`, and counts in that combination.
- A load case that no combination names is only reported if the design has no other mistake. A factor
  of zero names it.
- A `weight` goes by the material's name, so another material with the same moduli doesn't get it.
- A mistake in the design's text, or a design with no beams, is reported before a wrong name after
  `--case`. A design with no `case` line has no load case to show.
- The word after `--case` is always the name, even if it begins with a dash.

### The figures

- The shear area is 5/6 of a rectangle, and 0.9 of a round section. A rectangle's torsion constant
  is Roark's approximation.
- A combination adds up loads, and not results. The factors of a load case that it names twice are
  added first, and each amount is multiplied by its factor before it's added to the others.
- Loads that overflow floating point are refused, even if only in a moment between a beam's ends. But
  in a design without load cases, only the movements and the reactions are checked for that.

### Unstable structures

- A structure also counts as unstable if it resists some movement with less than 1e-12 of its
  joints' own stiffness, since rounding would spoil its figures. A 100 mm wide cantilever of 132 m
  does, if it's made of 0.25 m beams.
- A mechanism, such as a joint with no beams and no support, is reported even if no load sets it moving.
- A mechanism, loads that overflow and forces that don't balance are each reported as such, and not
  as a structure that moves too far.
- The joint that turns most is the one with the largest turn about a single axis. The limits on tilt
  and turn apply to the figures before they're rounded for the report.
- A moment that nothing holds counts even if its load case's factor is zero, and its message names no
  loading. It's reported once the factoring has passed its joint's place in the numbering, so a pause
  or a weak pivot at an earlier place is reported instead.
- Rule 6's sums are exact, but each amount is first rounded to 16 digits or so as it's read. A moment
  that a support takes counts in full, even on a joint whose beams are all pinned.

### The numbering of the equations

- Equations are numbered along the design's longest axis, from the low end. A change there redoes
  the most blocks.
- If many joints lie square to that axis, as on a ramp or a tower, the equations are numbered along
  another axis or at a slant. Either choice gives way to one that's estimated to take under a third
  of the time. Changing a beam never alters the choice. Moving or adding joints can, and then every
  block is redone.
- At any heading, and any slope up to 6%, a box truss of 500 m with a 4 × 4 m wall on a grid of 125 mm,
  at an end or in the middle, takes at most 6 s and a work file of 300 MB.
- Renaming things, reordering lines or turning a beam end for end redoes no block. Only joints that
  are in the very same place are numbered in the order of their lines.

### The work file

- Once every block is factored, the work file's bytes depend on the design alone. A pause or a weak
  pivot leaves any finished blocks beyond it as they are, so then they depend on earlier runs too.
- Damage in the header's page, after its text, is cleared without redoing a block.
- Only an update is staged. Fresh coefficients are written straight over a stale or damaged block,
  since writing them twice does no harm.
- If a design change moves the stage before an interrupted block was restored, that block is
  calculated again from fresh coefficients.
- Substitution and the stability check aren't saved, so each run that gets that far repeats them.
- A second run waits up to 2 s for the work file, and then gives up with exit code 3.
- After a failed sync, the work file is cut off where the unsaved bytes begin. A run may be killed
  before that cut, and the next can't tell that from an ordinary kill. So if the last run stopped
  before it had staged a result of its own, the next may write every unfinished block's coefficients
  again. No finished block is recalculated for this.
- If a design change moves the stage right after such a kill, the block that it held may stay off the
  disk. The first run after it has left memory redoes it.
- A failed sync at the start of a run may cost all the work, since nobody knows where the unsaved
  bytes begin.
