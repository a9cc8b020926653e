// The designs that more than one of this folder's files use.

pub const footbridge: [u8] = embed "../../examples/footbridge.txt"
pub const footbridge_cases: [u8] = embed "../../examples/footbridge-cases.txt"

pub const arm = """
  material timber 11500 650
  section arm rectangle 100 300
  joint A 0 0 0
  joint B 2 0 0
  beam AB A B timber arm
  support A x y z rx ry rz

  """

pub const cross_beam = """
  material GL24h 11500 650
  section cross rectangle 160 280
  joint A 0 0 0
  joint B 0 2.4 0
  beam cross A B GL24h cross
  support A x y z ry
  support B x z

  """

pub const continuous_girder = """
  material GL24h 11500 650
  section girder rectangle 200 600
  joint A 0 0 0
  joint B 8 0 0
  joint C 14 0 0
  beam left A B GL24h girder
  beam right B C GL24h girder
  support A x y z rx
  support B y z
  support C y z

  """

pub const crowds = """
  case dead
  weight GL24h 4.2
  line left z -0.7
  line right z -0.7
  case crowd1
  line left z -4.8
  case crowd2
  line right z -4.8

  """

pub const stayed_girder = """
  material timber 11500 650
  material steel 210000 81000
  section girder rectangle 200 400
  section rod round 20
  joint A 0 0 0
  joint B 4 0 0
  joint C 8 0 0
  joint D 0 0 3
  beam AB A B timber girder
  beam BC B C timber girder
  beam stay D B steel rod pinned
  support A x y z rx
  support C y z
  support D x y z
  case dead
  weight timber 5
  weight steel 78.5
  load B z -2
  case crowd
  line AB z -6
  line BC z -6
  case wind
  line AB y 0.7
  line BC y 0.7
  combination full 1.35 dead 1.5 crowd
  combination storm 0.8 dead 1.5 wind 0 crowd

  """
