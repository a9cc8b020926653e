// Finds mechanisms that the pivots miss.
//
// In exact arithmetic, every mechanism shows up as a pivot of zero. In floating point, a long lever
// arm can magnify rounding until that pivot looks healthy. So this measures the structure's softest
// way of moving, by inverse iteration: push it at random, and then push it the way that it gave.
import math
import random
import ./blocks { Block }
import ./cholesky
import ./equations { Equations, Unknown, least_stiffness_share }

// This unknown is part of a movement that next to nothing resists.
pub data Mechanism { unknown: Unknown }

// A round overestimates the softest movement's stiffness if little of the push falls on it. But a
// movement that's too soft gains on the rest each round, by at least the estimate's ratio to the
// limit. Once those ratios multiply up to this margin, it could only still hide if it got under
// 1e-8 of the first push. An ordinary bridge is there after one or two rounds.
const sure_margin = 1e8

// Only a structure that's within a few times the limit gets this far.
const most_rounds = 20

pub fn check<E>(equations: Equations, factored: fn(Int) -> Block fails E) fails Mechanism | E {
  count = equations.unknowns.size
  if count == 0 { return }

  // Weighting by these makes shifts and turns, and stiff and soft joints, comparable.
  weights = List.filled_by(count, equation => equations.yardstick(equation).sqrt())
  var rng = random.new(0)  // The seed is fixed, so that every run reports the same.
  var movement = List.filled_by(count, _ => rng.float() - 0.5)
  var margin = 1.0
  for _ in 0..most_rounds {
    size = norm(movement)
    var values = [List.filled(equations.size(), 0.0)]
    for at, weight in weights { values[0][at] = weight * movement[at] / size }
    cholesky.substitute(edit values, factored)
    for at, weight in weights { movement[at] = weight * values[0][at] }

    // The push had a size of 1. This is worded so that a NaN fails too.
    share = 1.0 / norm(movement)
    if not (share > least_stiffness_share) {
      equation = movement.find_max_by(part => part.abs()) else panic("there are unknowns")
      fail Mechanism { unknown: equations.unknowns[equation] }
    }

    margin *= share / least_stiffness_share
    if margin > sure_margin { return }
  }
}

fn norm(values: [F64]) -> F64 { math.dot(values, values).sqrt() }
