// The results as tables of text, in the order of the design file.
import unicode
import ./beams { Force, Forces }
import ./design { Design, Direction }
import ./envelope
import ./equations { Equations }
import ./figures { printed }
import ./results { Results }

// `all` has the results of each loading.
pub fn text(equations: Equations, all: [Results]) -> Text {
  design = equations.design
  var parts = List<Text>()
  match design.report_kind {
    :plain => parts.append(plain_parts(equations, all[0]))
    :one_case(loading) => parts.append(loading_parts(equations, loading, all[loading]))
    :every_loading => {
      for loading, results in all { parts.append(loading_parts(equations, loading, results)) }
      parts.push(envelope_table(design, all))
    }
  }

  parts.join("\n")
}

fn plain_parts(equations: Equations, results: Results) -> List<Text> {
  design = equations.design
  [movements(equations, results), short_forces(design, results), reactions(design, results)]
}

fn loading_parts(equations: Equations, loading: Size, results: Results) -> List<Text> {
  design = equations.design
  [
    heading(design.title_of(loading) else panic("only a plain report has no titles")),
    movements(equations, results),
    full_forces(design, results),
    reactions(design, results),
  ]
}

fn heading(title: Str) -> Text {
  capitalized = "{title[..1].upper_ascii()}{title[1..]}"

  // As a table's cell, a name has its control characters replaced.
  unicode.format_table([[capitalized[..]]], [])
}

// Stands where a figure has no meaning, as for the angle of a joint whose beams are all pinned.
const no_figure = "-"

fn movements(equations: Equations, results: Results) -> Text {
  var rows = List<List<Text>>()
  for index, joint in equations.design.joints {
    rows.push(joint_row(joint.name, direction => {
      if not joint.is_held[Int(direction)] and not equations.is_unknown(index, direction) {
        return none
      }

      results.movements[index][Int(direction)] * 1000.0
    }))
  }

  titled_table("Movements (mm, mrad)", "joint x y z rx ry rz", rows)
}

// Without load cases, loads act at joints only, so N, Vy and Vz are the same all along a beam.
fn short_forces(design: Design, results: Results) -> Text {
  beam_table(design, results, "beam N Vy Vz T My1 My2 Mz1 Mz2", forces => [
    forces.start_axial,
    forces.sideways.start_shear,
    forces.upright.start_shear,
    forces.torsion,
    forces.upright.start_moment,
    forces.upright.end_moment,
    forces.sideways.start_moment,
    forces.sideways.end_moment,
  ])
}

fn full_forces(design: Design, results: Results) -> Text {
  beam_table(design, results, "beam N1 N2 Vy1 Vy2 Vz1 Vz2 T My1 My2 Mz1 Mz2 |My| |Mz|", forces => [
    forces.start_axial,
    forces.end_axial,
    forces.sideways.start_shear,
    forces.sideways.end_shear,
    forces.upright.start_shear,
    forces.upright.end_shear,
    forces.torsion,
    forces.upright.start_moment,
    forces.upright.end_moment,
    forces.sideways.start_moment,
    forces.sideways.end_moment,
    forces.range(:upright_moment).largest_size(),
    forces.range(:sideways_moment).largest_size(),
  ])
}

fn beam_table(
  design: Design,
  results: Results,
  headings: Str,
  values: fn(Forces) -> List<F64>,
) -> Text {
  var rows = List<List<Text>>()
  for index, forces in results.forces {
    var row: List<Text> = [design.beams[index].name]
    for value in values(forces) { row.push(printed(value)) }
    rows.push(row)
  }

  titled_table("Beam forces (kN, kNm)", headings, rows)
}

fn reactions(design: Design, results: Results) -> Text {
  var rows = List<List<Text>>()
  for index, joint in design.joints {
    if not joint.is_held.has(true) { continue }
    rows.push(joint_row(joint.name, direction => {
      if joint.is_held[Int(direction)] { results.reactions[index][Int(direction)] } else { none }
    }))
  }

  titled_table("Reactions (kN, kNm)", "joint x y z rx ry rz", rows)
}

fn envelope_table(design: Design, all: [Results]) -> Text {
  names = design.loadings.map(loading => loading.name)
  var rows = List<List<Text>>()
  for index, beam in design.beams {
    for force in Force.all {
      found = envelope.of(all.map(results => results.forces[index].range(force)))
      rows.push([
        beam.name,
        force.label,
        printed(found.least.value),
        names[found.least.loading],
        printed(found.greatest.value),
        names[found.greatest.loading],
      ])
    }
  }

  titled_table("Envelope (kN, kNm)", "beam force least from greatest from", rows)
}

fn joint_row(name: Str, value: fn(Direction) -> F64?) -> List<Text> {
  var row: List<Text> = [name]
  for direction in Direction.all {
    row.push(value(direction).map(it => printed(it)) else no_figure)
  }

  row
}

fn titled_table(title: Str, headings: Str, take rows: List<List<Text>>) -> Text {
  rows.insert(0, headings.words().map(word => Text(word)))
  alignments: List<unicode.Align> =
    List.filled_by(rows[0].size, at => if at == 0 { :left } else { :right })
  "{title}\n{unicode.format_table(rows, alignments)}"
}
