import ./samples { design_of, girder }

fn first_loads(text: Str) -> Loads {
  design = design_of(text)
  of_loading(design, design.loadings[0])
}

test "a beam's line loads add up, and its joints get half each" {
  found =
    first_loads("{girder(2, 6.0)}case a\nline B2 z -1\nline B2 x 4\nline B2 z -2\nload J2 z 1")
  expect found.on_beams == [[0.0; 3], [4.0, 0.0, -3.0]]
  expect found.on_joints
    == [[0.0; 6], [12.0, 0.0, -9.0, 0.0, 9.0, 0.0], [12.0, 0.0, -8.0, 0.0, -9.0, 0.0]]
}

test "weights add up, and load every beam of the material that they name" {
  found = first_loads("""
    {girder(1)}material twin 10000 500
    case own
    weight glulam 4
    weight glulam 1
    beam later J0 J1 glulam heavy pinned
    beam other J0 J1 twin deck
    case next
    weight twin 7
    """)
  for at, area in [0.03, 0.08, 0.0] { expect found.on_beams[at][2].is_near(-5.0 * area, 1e-12) }
}
