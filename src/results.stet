// What the loads do to a structure whose table has been factored.
import ./beams { EndValues, Force, Forces }
import ./blocks { Block }
import ./cholesky
import ./design { Beam, Design, JointValues }
import ./equations { Equations }
import ./loads { Loads }
import ./loose_moments
import ./stability

// The figures of one loading. Only `find` makes these, so there are none for an unstable structure.
pub type Results {
  pub readonly movements: JointValues,
  pub readonly forces: List<Forces>,  // by beam

  // What each joint needs, besides its load, to stay at rest. Where the joint is held, that's the
  // support's reaction, and elsewhere it's only rounding.
  pub readonly reactions: JointValues,
}

// Whether no beam tilts by more than 0.1, and no joint turns by more than 100 mrad about an axis.
pub spec fn Results.is_within_limits(self, design: Design) -> Bool {
  (every beam in design.beams { beams.tilt(design, beam, at_ends(@movements, beam)) <= 0.1 })
    and every joint in @movements {
      every at in 3..6 { -0.1 <= joint[at] <= 0.1 }
    }
}

pub table Untrustworthy | message: Str {
  overflow              | "the loads are too large to calculate"
  unbalanced            | "the forces found don't balance the loads, so remove the work file and run it again"
}

// The loads move the structure too far for it to count as stable. This is the beam that tilts most,
// or if none tilts too far, the joint that turns most.
pub type TooFar = tilt(beam: Size) | turn(joint: Size)

pub type Fault = untrustworthy(Untrustworthy) | too_far(TooFar)

// The first loading whose figures can't be reported.
pub data Rejected { loading: Size, fault: Fault }

const most_tilt = 0.1
const most_turn = 0.1  // radians, about any one axis

// A movement has to leave room for being printed in millimeters.
const largest_printable_movement = 1e300

// Rounding leaves a joint out of balance by some 1e-15 of the largest force that any joint's
// movement would take alone.
const balance_tolerance = 1e-10

// The results of each of the design's loadings.
pub fn find<E>(equations: Equations, factored: fn(Int) -> Block fails E) -> List<Results>
    fails stability.Mechanism | Rejected | E {
  // No equation has such a moment, so the figures would silently leave it out.
  proved require loose_moments.first(equations) is none

  // It's this structure that has passed the check of its stability, and these figures that have
  // passed the others.
  claim if succeeds {
    stability.check(equations: equations) returned _ and every results in result {
      check_overflow(equations.design, results) returned _
        and check_balance(equations, results) returned _
    }
  }

  // Every loading has its results, and they're all within the limits.
  claim if succeeds { result.size == equations.design.loadings.size }
  claim if succeeds {
    every results in result { results.is_within_limits(equations.design) }
  }

  stability.check(equations, factored)
  design = equations.design
  applied = design.loadings.map(loading => loads.of_loading(design, loading))
  var values = applied.map(it => equations.by_equation(it.on_joints))
  cholesky.substitute(edit values, factored)

  var found = List<Results>()
  for loading, solution in values {
    results = of_movements(design, applied[loading], equations.by_joint(solution))
    {
      check_overflow(design, results)
      check_balance(equations, results)
    } catch why {
      fail Rejected { loading, fault: :untrustworthy(why) }
    }

    check_limits(design, results) catch worst { fail Rejected { loading, fault: :too_far(worst) } }
    found.push(results)
  }

  found
}

fn of_movements(design: Design, applied: Loads, take movements: JointValues) -> Results {
  forces = List.filled_by(design.beams.size, index => {
    beam = design.beams[index]
    beams.forces(design, beam, at_ends(movements, beam), applied.on_beams[index])
  })

  reactions = find_reactions(design, applied, movements)
  Results { movements, forces, reactions }
}

fn at_ends(values: JointValues, beam: Beam) -> EndValues {
  var ends = [0.0; 12]
  for at, edit value in ends { value = values[beam.joint_at(at)][at % 6] }
  ends
}

fn find_reactions(design: Design, applied: Loads, movements: JointValues) -> JointValues {
  var reactions = copy applied.on_joints
  for edit joint in reactions {
    for edit force in joint { force = -force }
  }

  for beam in design.beams {
    movement = at_ends(movements, beam)
    for spring in beams.springs(design, beam) {
      force = spring.force(movement)
      for at, weight in spring.weights { reactions[beam.joint_at(at)][at % 6] += force * weight }
    }
  }

  reactions
}

fn check_overflow(design: Design, results: Results) {
  is_finite = results.reactions.all(joint => joint.all(force => force.is_finite()))
    and results.movements.all(joint => joint.all(it => it.abs() < largest_printable_movement))
  if not is_finite { fail Untrustworthy.overflow }

  // A line load's moment can overflow between joints that stay at rest, where no other check looks.
  // A plain report has no line loads. Its beams' forces come from their joints' movements alone, so
  // a beam that's bent far enough to overflow is left for check_limits, which names it.
  if design.report_kind is :plain { return }
  if not results.forces.all(forces => are_finite(forces)) { fail Untrustworthy.overflow }
}

fn are_finite(forces: Forces) -> Bool {
  Force.all.all(force => forces.range(force).largest_size().is_finite())
}

// The reactions come from the design's own beams and not from the work file, so this would notice a
// block that was stale, or that had been updated twice.
fn check_balance(equations: Equations, results: Results) {
  // The smallest size stands for loads so tiny that floating point has no digits left for them.
  var largest_movement = 1e-200, largest_imbalance = 0.0
  for equation, unknown in equations.unknowns {
    weight = equations.yardstick(equation).sqrt()
    (joint, at) = (unknown.joint, Int(unknown.direction))
    largest_movement = max(largest_movement, results.movements[joint][at].abs() * weight)
    largest_imbalance = max(largest_imbalance, results.reactions[joint][at].abs() / weight)
  }

  if largest_imbalance > balance_tolerance * largest_movement { fail Untrustworthy.unbalanced }
}

// A structure that only a slight kink holds up passes the stability check, but moves absurdly far.
fn check_limits(design: Design, results: Results) {
  claim succeeds == results.is_within_limits(design)

  tilts = design.beams.map(beam => beams.tilt(design, beam, at_ends(results.movements, beam)))
  if worst_beyond(tilts, most_tilt) is some(beam) { fail TooFar.tilt(beam) }

  turns = results.movements.map(joint => max(joint[3].abs(), max(joint[4].abs(), joint[5].abs())))
  if worst_beyond(turns, most_turn) is some(joint) { fail TooFar.turn(joint) }
}

// The position of the largest value, unless they're all within the limit.
fn worst_beyond(values: [F64], limit: F64) -> Size? {
  if values.all(value => value <= limit) { return none }
  values.find_max_by(value => value)
}
