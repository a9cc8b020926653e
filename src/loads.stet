// Adds up the loads of one loading.
import ./design { Design, JointValues, Loading }

pub data Loads { on_joints: JointValues }

// Each amount is multiplied before it's added, since only the loading's own sums have to fit in
// floating point, and not a load case's.
pub fn of_loading(design: Design, loading: Loading) -> Loads {
  var on_joints = List.filled(design.joints.size, [0.0; 6])
  for index, factor in loading.factors {
    for load in design.cases[index].joint_loads {
      on_joints[load.joint][Int(load.direction)] += factor * load.amount
    }
  }

  Loads { on_joints }
}
