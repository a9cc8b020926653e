// end_to_end/loose_moments.tests has what a run reports for such moments.
import ./samples { cantilever, design_of, joint_loads }

test "a sum of just 1e-12 of the sizes counts as zero" {
  sign = each(1.0, -1.0)
  expect cancel_out([sign * 500_000_000_000.5, sign * -499_999_999_999.5])
  expect not cancel_out([sign * 500_000_000_000.0, sign * -499_999_999_999.0])
}

test "neither overflow, underflow nor a long sum's rounding decides whether moments cancel" {
  expect cancel_out([1e308, 1e308, -1e308, -1e308]) and cancel_out([0.0, -0.0])
  expect not cancel_out(each([1e308, 1e308, 0.0], [1e308, -1e308, 1e308], [5e-324, 0.0, 0.0]))
  expect cancel_out(List.filled(1_000_000, 0.1) + [-100_000.0])
  expect not cancel_out([1.0] + List.filled(100_000, 1e-16) + [-1.0])
}

test "a force, or a moment that a beam or a support resists, counts however nearly it cancels" {
  (place, joint, at) = each(("hook z", 2, 2), ("hook rx", 2, 3), ("J1 ry", 1, 4))
  var design = design_of("""
    {cantilever(1)}joint hook 0.25 0 -1
    beam tie J1 hook glulam deck pinned
    support hook x y rx
    load {place} 1e15
    load {place} -999999999999997
    """)
  drop_canceled(edit design)
  expect joint_loads(design)[joint][at] == 3.0
}
