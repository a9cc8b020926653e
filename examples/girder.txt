material timber 11500 650
section girder rectangle 200 400
joint A 0 0 0
joint B 4 0 0
joint C 8 0 0
beam AB A B timber girder
beam BC B C timber girder
support A x y z rx
support C y z
load B z -10
