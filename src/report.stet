// The results as three tables of text, in the order of the design file.
import unicode
import ./design { Design, Direction }
import ./equations { Equations }
import ./results { Results }

pub fn text(equations: Equations, results: Results) -> Text {
  [
    movements(equations, results),
    beam_forces(equations.design, results),
    reactions(equations.design, results),
  ].join("\n")
}

// Stands where a figure has no meaning, as for the angle of a joint whose beams are all pinned.
const no_figure = "-"

fn movements(equations: Equations, results: Results) -> Text {
  var rows = List<List<Text>>()
  for index, joint in equations.design.joints {
    rows.push(joint_row(joint.name, direction => {
      if not joint.is_held[Int(direction)] and not equations.is_unknown(index, direction) {
        return none
      }

      results.movements[index][Int(direction)] * 1000.0
    }))
  }

  titled_table("Movements (mm, mrad)", "joint x y z rx ry rz", rows)
}

fn beam_forces(design: Design, results: Results) -> Text {
  var rows = List<List<Text>>()
  for index, forces in results.forces {
    (upright, sideways) = (forces.upright, forces.sideways)
    values = [
      forces.start_axial,
      sideways.start_shear,
      upright.start_shear,
      forces.torsion,
      upright.start_moment,
      upright.end_moment,
      sideways.start_moment,
      sideways.end_moment,
    ]
    var row: List<Text> = [design.beams[index].name]
    for value in values { row.push(figure(value)) }
    rows.push(row)
  }

  titled_table("Beam forces (kN, kNm)", "beam N Vy Vz T My1 My2 Mz1 Mz2", rows)
}

fn reactions(design: Design, results: Results) -> Text {
  var rows = List<List<Text>>()
  for index, joint in design.joints {
    if not joint.is_held.has(true) { continue }
    rows.push(joint_row(joint.name, direction => {
      if joint.is_held[Int(direction)] { results.reactions[index][Int(direction)] } else { none }
    }))
  }

  titled_table("Reactions (kN, kNm)", "joint x y z rx ry rz", rows)
}

fn joint_row(name: Str, value: fn(Direction) -> F64?) -> List<Text> {
  var row: List<Text> = [name]
  for direction in Direction.all {
    row.push(value(direction).map(it => figure(it)) else no_figure)
  }

  row
}

fn figure(value: F64) -> Text {
  text = value.to_fixed(3)
  if text == "-0.000" { "0.000" } else { text }
}

fn titled_table(title: Str, headings: Str, take rows: List<List<Text>>) -> Text {
  rows.insert(0, headings.words().map(word => Text(word)))
  alignments: List<unicode.Align> =
    List.filled_by(rows[0].size, at => if at == 0 { :left } else { :right })
  "{title}\n{unicode.format_table(rows, alignments)}"
}
