# Reviews

## 2027-01-09, at 8fd74ac

One bug, and it errs on the safe side. I saw no wrong figure, no lost work and no panic.

### Bug: moments that add up to zero make a sound truss unstable

    material m 11500 650
    section s rectangle 200 200
    joint A 0 0 0
    joint B 4 0 0
    joint C 2 0 2
    beam AC A C m s pinned
    beam BC B C m s pinned
    support A x y z
    support B x y z
    support C y
    load C z -10
    load C ry 0.1
    load C ry 0.2
    load C ry -0.1
    load C ry -0.2

- **The right answer** is the report, with C sinking by 0.061 mm, and exit code 0. NOTES.md says that
  loads on one joint add up, and that the moment on a pinned joint "is the sum within one load case".
  That sum is zero.
- **The program** prints no report, and exits with 1: "the structure is unstable: next to nothing holds
  joint C in ry".
- The same four lines in the order 0.1, -0.1, 0.2, -0.2 do get the report, and so do 1, 2 and -3. But
  1.2, 2.4 and -3.6 don't. A designer could meet this when the end moments that were worked out by hand
  for two neighboring beams cancel at their joint.

### For the owner to decide

README.md or NOTES.md names each of these gaps. I tried them, and they could hurt a user.

1. **A pinned beam can sag without limit.** A pinned 100 × 100 timber beam of 10 m under 5 kN/m gets a
   report whose movements are all 0.000, though by the textbook formula it sags 6.8 m. Its 62.5 kNm is
   shown. Without `pinned`, and held in rx, it's refused as moving too far. Should the limit on turns
   cover a pinned beam's own ends?
2. **Stretching has no limit, and buckling isn't checked.** A 3 m upright steel rod of 20 mm under
   100,000 kN, as when 100 kN is typed in newtons, gets exit code 0. Its head sinks 4.5 m, through its
   own foot.
3. **`--case` refuses a sound load case if another one moves too far.** This is the open question in
   NOTES.md. With 1 kN in case a and 2,000 kN in case b on an 8 m girder, `--case a` exits with 1 and
   names b.
4. **Stays get costly fast.** A deck of 60,000 equations took 0.6 s by itself. With a fan of 200 stays, it
   took 28 s and a work file of 396 MB.

### What I tried

- **Figures.** 600 random frames with pinned beams, leaning posts, line loads, weights and combinations,
  half of them in Swiss survey coordinates. Each ran with and without `--case`, against a separate
  stiffness-matrix model. All 1,024 reports matched to 0.0015, envelopes included, and so did the 176
  refusals.
- **Resuming.** 500 series of real kills, I/O errors and full disks at writes, syncs and cuts, mixed with
  pauses, design changes, damaged bytes and files cut short. Each ended with a fresh run's exit code and
  report, and if the design was stable, its work file. I didn't try power cuts.
- **The work file.** Four runs at once, links, a device, the design itself as the work file, and closed or
  full output streams. I also renamed, cut, replaced and removed it during a run. The last three end
  that run with exit code 3, and a file put in its place is left alone. After a removal or a
  replacement, the message comes with two lines meant for a programmer, about `Disk.unlink` and `Disk.close`.
- **Text.** Odd numbers (`nan`, `1e999`, `1,5`, `1'000`), a piped design, and load cases named `--help`,
  `--`, `Füße` or like a file. README.md's commands run as shown.
- **Size.** Rings, spirals and switchbacks of 60,000 equations, 2,000 loadings, 20,000 load cases in one
  combination, and 20,000 beams at one joint. None took over 5 s.
