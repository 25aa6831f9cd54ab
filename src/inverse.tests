import ./fitting { fit_pieces }
import ./integral { Integral }
import ./truncation { truncate }

fn waits(scale: F64) -> Inverse {
  cuts = [0.0, F64.infinity()]
  integral = Integral.of(x => (-x / scale).exp(), cuts, 1e-12, 1000)
  Inverse.new(fit_pieces(integral, cuts, 1e-10, 1000), cuts[0], cuts[1])
}

test "a shortcut gives what a search does, at each end of its slot and in the middle" {
  scale = each(1.0, 1e-300)
  whole = waits(scale)
  (part, _) = truncate(whole, 0.3 * scale, 2.0 * scale) else panic("it has mass")
  for inverse in [whole, part] {
    width = u64.max_value() / u64(inverse.shortcuts.size) + 1
    for slot in 0..inverse.shortcuts.size {
      for offset in [0, width / 2, width - 1] {
        bits = u64(slot) * width + offset
        tick = F64(bits >> 11)
        expect inverse.for_bits(bits) == inverse.search(tick)
        expect inverse.at(tick / ticks) == inverse.search(tick)
        expect inverse.opposite(bits) == inverse.search(ticks - tick)
      }
    }
  }
}

test "in an ordinary table, only the first slot and the last have no shortcut" {
  expect waits(1.0).shortcuts.count(index => index == no_shortcut) == 2
}
