// Adds up the loads of one loading.
import ./beams
import ./design { Design, JointValues, Loading }
import ./vectors { Vector }

pub data Loads {
  on_beams: List<Vector>,  // in kN/m, along the design's axes
  on_joints: JointValues,  // with what the beams' loads pass on to them
}

// Each amount is multiplied before it's added, since only the loading's own sums have to fit in
// floating point, and not a load case's.
pub fn of_loading(design: Design, loading: Loading) -> Loads {
  var on_joints = List.filled(design.joints.size, [0.0; 6])
  var on_beams = List.filled(design.beams.size, [0.0; 3])
  var unit_weights = Map<Size, F64>()
  for index, factor in loading.factors {
    case = design.cases[index]
    for load in case.joint_loads {
      on_joints[load.joint][Int(load.direction)] += factor * load.amount
    }

    for load in case.line_loads {
      on_beams[load.beam][Int(load.direction)] += factor * load.amount
    }

    for weight in case.weights {
      unit_weights.get_or_insert(weight.material_number, 0.0) += factor * weight.amount
    }
  }

  for index, beam in design.beams {
    edit line_load = on_beams[index]
    if unit_weights.get(beam.material_number) is some(weight) {
      line_load[2] -= weight * beam.section.area
    }

    if line_load == [0.0; 3] { continue }
    for at, load in beams.end_loads(design, beam, line_load) {
      on_joints[beam.joint_at(at)][at % 6] += load
    }
  }

  Loads { on_beams, on_joints }
}
