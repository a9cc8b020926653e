# The bridge of footbridge.txt, with its own weight, a full and a half crowd, and wind. The loads and
# factors are only examples. x runs along the span, and z points up.

material GL24h 11500 650
material steel 210000 81000

section chord rectangle 200 240
section post rectangle 200 160
section cross rectangle 160 280
section rod round 24

# The left truss
joint L0 0 0 0
joint L1 3 0 0
joint L2 6 0 0
joint L3 9 0 0
joint L4 12 0 0
joint L5 15 0 0
joint L6 18 0 0
joint L1top 3 0 1.5
joint L2top 6 0 1.5
joint L3top 9 0 1.5
joint L4top 12 0 1.5
joint L5top 15 0 1.5
beam L-bottom1 L0 L1 GL24h chord
beam L-bottom2 L1 L2 GL24h chord
beam L-bottom3 L2 L3 GL24h chord
beam L-bottom4 L3 L4 GL24h chord
beam L-bottom5 L4 L5 GL24h chord
beam L-bottom6 L5 L6 GL24h chord
beam L-top1 L0 L1top GL24h chord
beam L-top2 L1top L2top GL24h chord
beam L-top3 L2top L3top GL24h chord
beam L-top4 L3top L4top GL24h chord
beam L-top5 L4top L5top GL24h chord
beam L-top6 L5top L6 GL24h chord
beam L-post1 L1 L1top GL24h post
beam L-post2 L2 L2top GL24h post
beam L-post3 L3 L3top GL24h post
beam L-post4 L4 L4top GL24h post
beam L-post5 L5 L5top GL24h post
beam L-rod2 L1top L2 steel rod pinned
beam L-rod3 L2top L3 steel rod pinned
beam L-rod4 L4top L3 steel rod pinned
beam L-rod5 L5top L4 steel rod pinned

# The right truss
joint R0 0 2.4 0
joint R1 3 2.4 0
joint R2 6 2.4 0
joint R3 9 2.4 0
joint R4 12 2.4 0
joint R5 15 2.4 0
joint R6 18 2.4 0
joint R1top 3 2.4 1.5
joint R2top 6 2.4 1.5
joint R3top 9 2.4 1.5
joint R4top 12 2.4 1.5
joint R5top 15 2.4 1.5
beam R-bottom1 R0 R1 GL24h chord
beam R-bottom2 R1 R2 GL24h chord
beam R-bottom3 R2 R3 GL24h chord
beam R-bottom4 R3 R4 GL24h chord
beam R-bottom5 R4 R5 GL24h chord
beam R-bottom6 R5 R6 GL24h chord
beam R-top1 R0 R1top GL24h chord
beam R-top2 R1top R2top GL24h chord
beam R-top3 R2top R3top GL24h chord
beam R-top4 R3top R4top GL24h chord
beam R-top5 R4top R5top GL24h chord
beam R-top6 R5top R6 GL24h chord
beam R-post1 R1 R1top GL24h post
beam R-post2 R2 R2top GL24h post
beam R-post3 R3 R3top GL24h post
beam R-post4 R4 R4top GL24h post
beam R-post5 R5 R5top GL24h post
beam R-rod2 R1top R2 steel rod pinned
beam R-rod3 R2top R3 steel rod pinned
beam R-rod4 R4top R3 steel rod pinned
beam R-rod5 R5top R4 steel rod pinned

# Cross beams and wind bracing
beam cross0 L0 R0 GL24h cross
beam cross1 L1 R1 GL24h cross
beam cross2 L2 R2 GL24h cross
beam cross3 L3 R3 GL24h cross
beam cross4 L4 R4 GL24h cross
beam cross5 L5 R5 GL24h cross
beam cross6 L6 R6 GL24h cross
beam wind1 L0 R1 GL24h post pinned
beam wind2 L1 R2 GL24h post pinned
beam wind3 L2 R3 GL24h post pinned
beam wind4 L3 R4 GL24h post pinned
beam wind5 L4 R5 GL24h post pinned
beam wind6 L5 R6 GL24h post pinned

support L0 x y z
support R0 z
support L6 y z
support R6 z

# The beams, and a deck of 1 kN/m². Each cross beam carries 3 m of deck, or 1.5 m at an end.
case dead
weight GL24h 4.2
weight steel 78.5
line cross0 z -1.5
line cross1 z -3
line cross2 z -3
line cross3 z -3
line cross4 z -3
line cross5 z -3
line cross6 z -1.5

# 4 kN/m² on the whole deck
case crowd
line cross0 z -6
line cross1 z -12
line cross2 z -12
line cross3 z -12
line cross4 z -12
line cross5 z -12
line cross6 z -6

# The same on the first 9 m
case half-crowd
line cross0 z -6
line cross1 z -12
line cross2 z -12
line cross3 z -6

# 1.25 kN/m² on the chords and posts of the left truss
case wind
line L-bottom1 y 0.3
line L-bottom2 y 0.3
line L-bottom3 y 0.3
line L-bottom4 y 0.3
line L-bottom5 y 0.3
line L-bottom6 y 0.3
line L-top1 y 0.3
line L-top2 y 0.3
line L-top3 y 0.3
line L-top4 y 0.3
line L-top5 y 0.3
line L-top6 y 0.3
line L-post1 y 0.2
line L-post2 y 0.2
line L-post3 y 0.2
line L-post4 y 0.2
line L-post5 y 0.2

combination service 1 dead 1 crowd
combination full 1.35 dead 1.5 crowd 0.9 wind
combination half 1.35 dead 1.5 half-crowd 0.9 wind
combination storm 0.8 dead 1.5 wind
