# Notes

## Open questions about the spec

None.

## Rules that must always hold

1. No block update is ever applied twice.
2. A run that's interrupted and resumed ends with the same bytes, in the work file and in the
   report, as one that isn't. This needn't cover a failed sync that's followed by both a kill and a
   design change.
3. Every block that a changed beam affects is recalculated.
4. Finished blocks that a kill or a design change leaves valid are kept. But a block that a change
   moves in the file may be redone.
5. An unstable structure is reported without movement figures, also under `--case`.
6. The movements and forces that are reported are those of the design as it's written now.
7. A file that isn't a work file is never overwritten. This can't cover one that's copied over the
   work file during a run.
8. No report is printed in which a beam tilts by more than 0.1, or a joint turns by more than
   100 mrad about x, y or z, in any loading, or in the load case that `--case` shows.
9. No force at any point of any beam, in any loading, lies outside the envelope by more than
   rounding, and each of its figures is reached in the loading that it names.
10. One factorization serves every loading. Changing loads, weights, load cases or combinations redoes
    no block, and nor does adding, changing or dropping `--case`.
11. A design with no `case`, `line`, `weight` or `combination` gets the standard output and the exit
    code that it got before those lines existed, byte for byte. This doesn't cover the counts of
    blocks, a pause that they decide, the wording on standard error, or a last digit that another
    numbering of the equations rounds differently. It gives way to rules 13 and 14, on just the inputs
    whose answer they change.
12. The figures that `--case` shows are those of that load case alone. No other load case and no
    combination changes them.
13. A `#` never cuts a word short without a refusal.
14. A moment that nothing holds never gets a report, unless the moments on that joint, about that axis
    and in that load case, have a sum whose size is at most 1e-12 of their sizes added up. Then the
    report is as if those lines weren't there, in every loading and under `--case`.

## Other rules

- For now, buckling doesn't count as unstable. A load acts at a joint, or evenly along a whole beam.
- A combination adds up loads, and not results. The factors of a load case that it names twice are
  added first, and each amount is multiplied by its factor before it's added to the others.
- A load case and a combination may have the same name. A combination can't name another one. A load
  below a `combination` line still belongs to the last `case`, and counts in that combination.
- A `weight` goes by the material's name, so another material with the same moduli doesn't get it.
- A load case that no combination names is only reported if the design has no other mistake. A factor
  of zero names it.
- The message for an unknown keyword lists all ten keywords, in every design.
- A mistake in the design's text, or a design with no beams, is reported before a wrong name after
  `--case`. A design with no `case` line has no load case to show.
- The word after `--case` is always the name, even if it begins with a dash.
- A structure also counts as unstable if it resists some movement with less than 1e-12 of its
  joints' own stiffness, since rounding would spoil its figures. A 100 mm wide cantilever of 132 m
  does, if it's made of 0.25 m beams. A mechanism is reported even if no load sets it moving.
- A mechanism, loads that overflow and forces that don't balance are each reported as such, and not
  as a structure that moves too far.
- The joint that turns most is the one with the largest turn about a single axis. The limits on tilt
  and turn apply to the figures before they're rounded for the report.
- A joint whose beams are all pinned has no angle, and the report shows `-`. A moment on it, or a
  joint with no beams and no support, makes the structure unstable. The moment is the sum within one
  load case, and counts even if that case's factor is zero. That message names no loading.
- Rule 14's sums are exact, but each amount is first rounded to 16 digits or so as it's read. A moment
  that a support takes counts in full, even on a joint whose beams are all pinned.
- The shear area is 5/6 of a rectangle, and 0.9 of a round section. A rectangle's torsion constant
  is Roark's approximation.
- Equations are numbered along the design's longest axis, from the low end. A change there redoes
  the most blocks, and a change to the loads redoes none.
- If many joints lie square to that axis, as on a ramp or a tower, the equations are numbered along
  another axis or at a slant. Either choice gives way to one that's estimated to take under a third
  of the work. Only the joints' positions decide this, so changing a beam never alters it. Moving or
  adding joints can, and then every block is redone.
- At any heading, and any slope up to 6%, a box truss of 500 m with a 4 × 4 m wall on a grid of 125 mm,
  at an end or in the middle, takes at most 6 s and a work file of 300 MB.
- Renaming things, reordering lines or turning a beam end for end redoes no block. Only joints that
  are in the very same place are numbered in the order of their lines.
- Once every block is factored, the work file's bytes depend on the design alone. A pause or a weak
  pivot leaves any finished blocks beyond it as they are, so then they depend on earlier runs too.
- Damage in the header's page, after its text, is cleared without redoing a block.
- Only an update is staged. Fresh coefficients are written straight over a stale or damaged block,
  since writing them twice does no harm.
- If a design change moves the stage before an interrupted block was restored, that block is
  calculated again from fresh coefficients.
- Substitution and the stability check aren't saved, so each run that gets that far repeats them.
- A second run waits up to 2 s for the work file, and then gives up with exit code 3.
- After a failed sync, the work file is cut off where the unsaved bytes begin. A run may be killed
  before that cut, and the next can't tell that from an ordinary kill. So it always copies a staged
  block to its place again, and if the last run stopped before it had staged a result of its own, it
  may write every unfinished block's coefficients again. No finished block is recalculated for this.
- If a design change moves the stage right after such a kill, the block that it held may stay off the
  disk. The first run after it has left memory redoes it.
- A failed sync at the start of a run may cost all the work, since nobody knows where the unsaved
  bytes begin.
- An existing file is used as the work file only if it's one already, or is empty, or holds part of
  the header.
- If a block is changed during a run and the header is still there, the message says just to run it
  again. If the header is gone, even from a file that's empty, it says to remove the file or choose
  another first.
- A design is UTF-8, and its lines end in LF or CR LF. Any other line break between two pieces of
  text, such as a bare CR, is refused, even in a comment.
- A no-break space is part of a word, so a `#` right after one is refused.
- A design needs at least one beam. Several loads or supports on one joint add up.
- A beam whose length or stiffness is outside 1e-50 to 1e50 (in m and kN) is refused, as are loads
  that overflow floating point, even if only in a moment between a beam's ends.
