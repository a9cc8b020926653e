# Notes

## Open questions about the spec

- **Does "unstable" include buckling?** It's taken to mean a mechanism: some part can move without
  straining a beam. The analysis is linear, so a slender beam that would buckle isn't reported.
- **Which loads?** Only forces and moments at joints. The designer has to share a beam's own weight
  and the deck's load among the joints.

## Rules that must always hold

1. No block update is ever applied twice.
2. A run that's interrupted and resumed ends with the same bytes, in the work file and in the
   report, as one that isn't.
3. Every block that a changed beam affects is recalculated.
4. Finished blocks that a kill or a design change leaves valid are kept.
5. An unstable structure is reported without movement figures.
6. The movements and forces that are reported are those of the design as it's written now.
7. A file that isn't a work file is never overwritten.
