// What `fit` makes of a density far out in a tail, and close to an end, a break or 0.

import samplers { fit }

const infinity = F64.infinity()

// x * x overflows at 1e154, and from there on these read as 0.
test "a tail doesn't end where its formula overflows" {
  expect fit(x => x / (1.0 + x * x), 0.0, infinity) fails :infinite_mass(_)

  // This Student's t has 8e-4 of its mass out there.
  student = fit(x => (1.0 + x * x / 0.02).pow(-0.51), -infinity, infinity, tolerance: 1e-6)
  expect 7e-4 < student.error() < 1e-3
}
