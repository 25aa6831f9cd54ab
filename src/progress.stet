// Measures a loop that closes in on a float, to prove that it ends.

// How many steps to a neighboring float it takes to get from one number to the other.
pub spec fn floats_apart(a: F64, b: F64) -> Int {
  (Int(a.ordered_bits()) - Int(b.ordered_bits())).abs()
}

// Whether a move gets closer to its goal without passing it.
pub fn is_progress(from: F64, to: F64, goal: F64) -> Bool {
  claim if result {
    to == goal or floats_apart(to, goal) < floats_apart(from, goal)
  }

  from < to <= goal or goal <= to < from
}
