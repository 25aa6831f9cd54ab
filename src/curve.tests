fn Curve.at(self, step: Step) -> F64 { F64(@height(step)) / F64(unit) }

fn gentle(t: F64) -> F64 { ((1.0 + t / 5.0).powi(5) - 1.0) / (1.2.powi(5) - 1.0) }

test "a gentle polynomial is reproduced" {
  curve = Curve.through(knots.map(gentle)) else panic("it should fit")
  for percent in 0..=100 {
    t = F64(percent) / 100.0
    step = (t * F64(steps)).to_int_clamped(0, steps - 1)
    expect curve.at(step).is_near(gentle(t), 2e-15)
    expect straight.at(step).is_near(t, F64.epsilon())
  }
}

test "heights that dip, bend sharply or aren't numbers give no curve" {
  expect Curve.through([0.0, 0.3, 0.6, 0.5, 0.9, 1.0]) is none
  expect Curve.through(knots.map(t => t * t * t)) is none
  expect Curve.through(knots.map(_ => F64.nan())) is none
}

test "each step gains height" (curve: Curve, step: Step) {
  if step > 0 { expect curve.height(step - 1) < curve.height(step) }
}

test "a mirrored curve is as far from the top as the old one is from the bottom" (
  curve: Curve,
  step: Step,
) {
  if step > 0 {
    expect curve.mirrored().at(steps - step).is_near(1.0 - curve.at(step), F64.epsilon())
  }
}
