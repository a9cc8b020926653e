# Reviews

## 2027-01-09, at 8fd74ac

One bug, and it errs on the safe side. I saw no wrong figure, no lost work and no panic.

### Bug: moments that add up to zero make a sound truss unstable

    material m 11500 650
    section s rectangle 200 200
    joint A 0 0 0
    joint B 4 0 0
    joint C 2 0 2
    beam AC A C m s pinned
    beam BC B C m s pinned
    support A x y z
    support B x y z
    support C y
    load C z -10
    load C ry 0.1
    load C ry 0.2
    load C ry -0.1
    load C ry -0.2

- **The right answer** is the report, with C sinking by 0.061 mm, and exit code 0. NOTES.md says that
  loads on one joint add up, and that the moment on a pinned joint "is the sum within one load case".
  That sum is zero.
- **The program** prints no report, and exits with 1: "the structure is unstable: next to nothing holds
  joint C in ry".
- The same four lines in the order 0.1, -0.1, 0.2, -0.2 do get the report, and so do 1, 2 and -3. But
  1.2, 2.4 and -3.6 don't. A designer could meet this when the end moments that were worked out by hand
  for two neighboring beams cancel at their joint.

### For the owner to decide

README.md or NOTES.md names each of these gaps. I tried them, and they could hurt a user.

1. **A pinned beam can sag without limit.** A pinned 100 × 100 timber beam of 10 m under 5 kN/m gets a
   report whose movements are all 0.000, though by the textbook formula it sags 6.8 m. Its 62.5 kNm is
   shown. Without `pinned`, and held in rx, it's refused as moving too far. Should the limit on turns
   cover a pinned beam's own ends?
2. **Stretching has no limit, and buckling isn't checked.** A 3 m upright steel rod of 20 mm under
   100,000 kN, as when 100 kN is typed in newtons, gets exit code 0. Its head sinks 4.5 m, through its
   own foot.
3. **`--case` refuses a sound load case if another one moves too far.** This is the open question in
   NOTES.md. With 1 kN in case a and 2,000 kN in case b on an 8 m girder, `--case a` exits with 1 and
   names b.
4. **Stays get costly fast.** A deck of 60,000 equations took 0.6 s by itself. With a fan of 200 stays, it
   took 28 s and a work file of 396 MB.

### What I tried

- **Figures.** 600 random frames with pinned beams, leaning posts, line loads, weights and combinations,
  half of them in Swiss survey coordinates. Each ran with and without `--case`, against a separate
  stiffness-matrix model. All 1,024 reports matched to 0.0015, envelopes included, and so did the 176
  refusals.
- **Resuming.** 500 series of real kills, I/O errors and full disks at writes, syncs and cuts, mixed with
  pauses, design changes, damaged bytes and files cut short. Each ended with a fresh run's exit code and
  report, and if the design was stable, its work file. I didn't try power cuts.
- **The work file.** Four runs at once, links, a device, the design itself as the work file, and closed or
  full output streams. I also renamed, cut, replaced and removed it during a run. The last three end
  that run with exit code 3, and a file put in its place is left alone. After a removal or a
  replacement, the message comes with two lines meant for a programmer, about `Disk.unlink` and `Disk.close`.
- **Text.** Odd numbers (`nan`, `1e999`, `1,5`, `1'000`), a piped design, and load cases named `--help`,
  `--`, `Füße` or like a file. README.md's commands run as shown.
- **Size.** Rings, spirals and switchbacks of 60,000 equations, 2,000 loadings, 20,000 load cases in one
  combination, and 20,000 beams at one joint. None took over 5 s.

## 2027-01-09, a second review, at 5cd7e67

This one looked where the first didn't. One new bug, which costs time and disk space. I saw no wrong
figure, no lost block and no panic. The code hasn't changed, so the bug above is still there.

### Bug: a slight skew or slope turns a run of a second into minutes

This script writes a straight box truss of 500 m on piers. At one end is an abutment wall of 4 × 4 m,
modeled as a grid. That's about 30,000 equations. Its arguments turn the whole design in plan, in
degrees, and give the deck a slope.

    import math, sys
    turn, slope = math.radians(float(sys.argv[1])), float(sys.argv[2])
    c, s = math.cos(turn), math.sin(turn)
    def joint(name, x, y, z): print(f"joint {name} {x*c - y*s:.3f} {x*s + y*c:.3f} {z + slope*x:.3f}")
    def beam(a, b): print(f"beam {a}-{b} {a} {b} m s")
    print("material m 11500 650\nsection s rectangle 120 120")
    for i in range(1001):  # the truss
        for k, (y, z) in enumerate([(0, 0), (4, 0), (4, 3), (0, 3)]): joint(f"T{i}.{k}", i / 2, y, z)
        for k in range(4):
            beam(f"T{i}.{k}", f"T{i}.{(k+1) % 4}")
            if i: beam(f"T{i-1}.{k}", f"T{i}.{k}"); beam(f"T{i-1}.{k}", f"T{i}.{(k+1) % 4}")
        if i and i % 40 == 0: print(f"support T{i}.0 y z\nsupport T{i}.1 z")
    for i in range(1, 33):  # the wall
        for j in range(33):
            joint(f"W{i}.{j}", 0, j / 8, -i / 8)
            if j: beam(f"W{i}.{j-1}", f"W{i}.{j}")
            if i > 1: beam(f"W{i-1}.{j}", f"W{i}.{j}")
            if i == 32: print(f"support W{i}.{j} x y z rx ry rz")
    beam("T0.0", "W1.0"); beam("T0.1", "W1.32"); print("load T20.0 z -10")

| Arguments | The design | Time | Work file |
|-|-|-|-|
| `0 0` | Level, and along x | 0.9 s | 72 MB |
| `30 0` | Turned by 30° | 0.7 s | 52 MB |
| `2 0` | Turned by 2° | **111 s** | 1,010 MB |
| `1 0` | Turned by 1° | **367 s** | 1,569 MB |
| `0 0.02` | Along x, and rising by 2% | **158 s** | 1,040 MB |

- **The right answer** is a report in about a second each time. All five have the same joints and beams,
  and no beam is longer than 4.1 m, so this isn't the known cost of stays. README.md gives 1.4 s for four
  times as many equations, and says that the blocks stay narrow with bends, ramps or towers.
- **The program** gets there, with exit code 0, but takes up to 400 times as long, and doesn't say why.
  I ran the slow ones two at a time, on four cores.
- Without the wall, `1 0` takes 0.3 s. Smaller designs show it too: a truss of 300 m, with a 4 × 5 m wall
  on a 0.2 m grid, takes 0.4 s if it's turned by 0° or 1°, and 45 s at 2°.
- It takes a finely divided part, such as that wall. But a drainage slope is ordinary, and so is a bridge
  that lies a little off the survey's axes.

### For the owner to decide

README.md names each of these gaps or rules. I tried them, and they could hurt a user.

1. **Rounding a coordinate can hide a mechanism.** Take a sloping 200 × 600 girder with joints at
   (0, 0, 0), (8, 0, 0.333) and (16, 0, 0.667). All three are held in y and z, and the first in x too,
   so nothing stops it from rolling over. Under vertical loads it gets a normal report, with exit code 0.
   With 0.666 it's called unstable, as it is if a moment of 0.001 kNm about x is added. SPEC.md promises
   no movement figures for an unstable structure. Should the limits also be tried with a small test load?
2. **Crossed rods show half their real force.** In a pinned 3 × 3 m bay with two 16 mm steel diagonals,
   20 kN sideways gives +13.9 kN and −14.4 kN. The pushed rod would buckle at about 0.4 kN. Without it,
   the other takes 28.3 kN. So the rod that's pulled looks twice as safe as it is.
3. **A `#` in a name can drop a load without a word.** In examples/footbridge-cases.txt, rename `wind` to
   `wind#1`, and write `combination full 1.35 dead 0.9 wind#1 1.5 crowd`. The crowd is now a comment. The
   exit code is 0, and L-rod2's greatest N falls from 82.7 to 57.8 kN. Should a `#` that touches a word
   be refused?
4. **2 mm turns a post's section.** A 100 × 300 post of 3 m, with 2 kN along x at its head, moves 7.3 mm
   if it leans 29 mm toward y, and 63.0 mm if it leans 31 mm. Nothing warns that it's near the limit.
5. **A program that ignores the lock.** I used `cp` to put a text file over the work file of a stopped
   run. In 4 of 10 tries the run then added bytes to that file, against rule 7, before it exited with 3.
   And if the work file is emptied during a run, the message says "run it again". But in 9 of 10 tries,
   the next run refused the file as not being a work file, so it has to be removed by hand.
6. **README.md's E of 1e9 for a stiff offset isn't always safe.** A 20 m girder of 200 × 600 with a 0.3 m
   offset every 0.5 m is called unstable at E = G = 1e9. It's solved at 1e8, or with an offset every 5 m.

### What I tried

- **Power cuts.** 1,190 of them, in 400 series mixed with design changes. I replayed the built program's
  own writes up to a random point, and dropped unsynced sectors and changes of size at random. Each series
  ended with a fresh run's exit code and report, and if the design was stable, its work file. No synced
  block was lost while the design stayed the same.
- **Older versions.** 2,000 random frames, against builds from before load cases (cfe319b) and before
  `--case` (62a4743). Reports and exit codes were the same, also when resuming the older build's work file.
- **Rewriting a design.** In the 1,220 of those that got a report, shuffling the lines, turning beams end
  for end and writing `-0.000` for zero redid no block.
- **The system.** Ctrl-C, SIGTERM, SIGHUP, a stopped run that holds the lock, a limit on file size, a slow
  non-blocking pipe, the report sent into the work file, a dangling link, and odd or repeated options.
- **Size.** Wide grids, a tie along 480,000 equations, a boardwalk of 1,500 spans with 200 load cases,
  100,000 materials, and sloping, arched and curved decks with tall piers. None took over 7 s.
