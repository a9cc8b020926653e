# Notes

## Open questions about the spec

- **Does "unstable" include buckling?** It's taken to mean a mechanism: some part can move without
  straining a beam. The analysis is linear, so a slender beam that would buckle isn't reported.
- **Which loads?** Only forces and moments at joints. The designer has to share a beam's own weight
  and the deck's load among the joints.
- **Should a near-mechanism get figures?** It does. Two pinned bars in a sloping line, whose middle
  joint is rounded to the millimeter, have a slight kink. Under 1 kN, the report has that joint sag
  by 10 m, with no warning. The alternative is to refuse movements above some share of the span.
- **Are very stiff links wanted?** A sound 20 m girder with 0.3 m offsets of E = 1e10 N/mm² is called
  unstable, by the 1e-12 rule below. With 1e9 it's solved. The alternative is a true rigid link.
- **Should a beam's section be turnable?** Its width is always level. So a post that leans 0.01 mm
  toward y has its section turned by 90° from an upright one's, and a 200 × 600 post then sways 7.6
  times as far along x. The alternative is an angle on the beam's line.
- **Must every valid block be kept, or only those before the earliest change?** Later ones are lost
  if they move in the file. A stay in the first of two spans with a clamp between them redid all 50
  blocks, of which 46 were valid. The alternative is to move blocks, through the stage.
- **May a failed sync cost all the work?** At the start of a run it does (see below). The alternative
  is to record in the file how much of it has been synced, and only cut off the rest.

## Rules that must always hold

1. No block update is ever applied twice.
2. A run that's interrupted and resumed ends with the same bytes, in the work file and in the
   report, as one that isn't.
3. Every block that a changed beam affects is recalculated.
4. Finished blocks that a kill or a design change leaves valid are kept.
5. An unstable structure is reported without movement figures.
6. The movements and forces that are reported are those of the design as it's written now.
7. A file that isn't a work file is never overwritten.

## Other rules

- A structure also counts as unstable if it resists some movement with less than 1e-12 of its
  joints' own stiffness, since rounding would spoil its figures. A 100 mm wide cantilever of 132 m
  does, if it's made of 0.25 m beams. A mechanism is reported even if no load sets it moving.
- A joint whose beams are all pinned has no angle, and the report shows `-`. A moment on it, or a
  joint with no beams and no support, makes the structure unstable.
- A beam counts as vertical if it leans by less than a millionth of its length, in x and in y.
- The shear area is 5/6 of a rectangle, and 0.9 of a round section. A rectangle's torsion constant
  is Roark's approximation.
- Equations are numbered along the design's longest axis, from the low end. A change there redoes
  the most blocks, and a change to the loads redoes none.
- If many joints lie square to that axis, as on a ramp or a tower, the equations are numbered along
  another axis or at a slant. Only the joints' positions decide this, so changing a beam never
  alters it. Moving or adding joints can, and then every block is redone.
- Renaming things, reordering lines or turning a beam end for end redoes no block. Only joints that
  are in the very same place are numbered in the order of their lines.
- A later block that doesn't depend on a change is kept, unless the change moves it in the file.
- Once every block is factored, the work file's bytes depend on the design alone. A pause or a weak
  pivot leaves any finished blocks beyond it as they are, so then they depend on earlier runs too.
- Damage in the header's page, after its text, is cleared without redoing a block.
- Only an update is staged. Fresh coefficients are written straight over a stale or damaged block,
  since writing them twice does no harm.
- If a design change moves the stage before an interrupted block was restored, that block is
  calculated again from fresh coefficients.
- Substitution and the stability check aren't saved, so each run that gets that far repeats them.
- A second run waits up to 2 s for the work file, and then gives up with exit code 3.
- After a failed sync, the work file is cut off where the unsaved bytes begin. If that's the sync
  at the start of a run, nobody knows where they begin, so all of it is dropped. If the run is killed
  before the cut, or the cut fails three times, the loss only shows once the bytes have left memory.
  The next run after that redoes those blocks.
- An existing file is used as the work file only if it's one already, or is empty, or holds part of
  the header.
- A design is UTF-8, and its lines end in LF or CR LF. Any other line break between two pieces of
  text, such as a bare CR, is refused, even in a comment.
- A design needs at least one beam. Several loads or supports on one joint add up.
- A beam whose length or stiffness is outside 1e-50 to 1e50 (in m and kN) is refused, as are loads
  that overflow floating point.
