// A joint whose beams are all pinned has no angle, so only a support can hold a moment on it. Any
// other moment there is loose, and makes the structure unstable unless its load case cancels it.
//
// A loose moment gets no equation, since a change to the loads mustn't change the table. So
// factoring never notices one, and it's looked for here.
import math
import ./design { Design, Direction, JointLoad, LoadCase }
import ./equations { Equations, Unknown }

// Moments cancel if their sizes, added up, are at least this many times the size of their sum. That
// forgives the rounding of amounts such as 1.2, 2.4 and -3.6.
const canceling_ratio = 1e12

// If the joint had an angle, its equation would come after `equations_before` others.
pub data LooseMoment { unknown: Unknown, equations_before: Size }

// Removes the loose moments that cancel within a load case, so that no factor can make them
// overflow. All that are left make the structure unstable.
pub fn drop_canceled(edit design: Design) {
  is_rigid = design.find_rigid_joints()
  for index in 0..design.cases.size {
    var canceled = Set<Unknown>()
    for place, amounts in amounts_by_place(design, is_rigid, design.cases[index]) {
      if cancel_out(amounts) { canceled.add(place) }
    }

    design.cases[index].joint_loads.retain(load => not canceled.has(place_of(load)))
  }
}

// The loose moment that comes first in the order of the equations, whichever load case it's in.
pub fn first(equations: Equations) -> LooseMoment? {
  design = equations.design
  is_rigid = design.find_rigid_joints()
  places = Set.of(design.cases.flat_map(case => amounts_by_place(design, is_rigid, case).keys()))
  if places.is_empty() { return none }

  var equations_before = 0
  for joint in equations.joint_order {
    for direction in Direction.all {
      unknown = Unknown { joint, direction }
      if places.has(unknown) { return LooseMoment { unknown, equations_before } }
      if equations.is_unknown(joint, direction) { equations_before += 1 }
    }
  }

  panic("every joint is in the order")
}

// The load case's loose moments, by joint and axis.
fn amounts_by_place(design: Design, is_rigid: [Bool], case: LoadCase) -> Map<Unknown, List<F64>> {
  var amounts = Map<Unknown, List<F64>>()
  for load in case.joint_loads {
    is_resisted = is_rigid[load.joint] or design.joints[load.joint].is_held[Int(load.direction)]
    if load.direction.is_rotation and not is_resisted {
      amounts.get_or_insert(place_of(load), []).push(load.amount)
    }
  }

  amounts
}

fn place_of(load: JointLoad) -> Unknown { Unknown { joint: load.joint, direction: load.direction } }

// Scaling by a power of two keeps both sums from overflowing, and exact sums don't depend on the
// order or the number of the lines.
fn cancel_out(amounts: [F64]) -> Bool {
  largest = amounts.max_by(amount => amount.abs()) else return true
  scaled = amounts.map(amount => amount.ldexp(-largest.frexp().1))
  sizes = scaled.map(amount => amount.abs())
  math.exact_sum(scaled).abs() * canceling_ratio <= math.exact_sum(sizes)
}
