import ./fitting { fit_pieces }
import ./integral { Integral }
import ./truncation { truncate }

fn waits(max_pieces: Int) -> Inverse {
  cuts = [0.0, 3.0]
  integral = Integral.of(x => (-x).exp(), cuts, 1e-12, 1000)
  Inverse.new(fit_pieces(integral, cuts, 1e-10, max_pieces), cuts[0], cuts[1])
}

test "a mirrored table draws the opposite, even where a restriction has cut its pieces short" {
  whole = waits(each(5, 1000))
  (part, _) = truncate(whole, 0.01, 2.9) else panic("it has mass")
  for inverse in [whole, part] {
    mirrored = mirror(inverse)
    expect (mirrored.low, mirrored.high) == (-inverse.high, -inverse.low)
    expect mirrored.cut_error == inverse.cut_error
    for i in 0..=1000 {
      u = F64(i) / 1000.0
      expect mirrored.at(u).is_near(-inverse.at(1.0 - u), 1e-14)
    }
  }
}
