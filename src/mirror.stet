// Turns an inverse table for X into one for -X, whose draws still rise.

import ./inverse { Inverse }
import ./piece { Piece, is_sound, ticks }

// The new table's draw for u is minus the old one's for 1 - u, apart from rounding.
pub fn mirror(inverse: Inverse) -> Inverse {
  count = inverse.pieces.size
  pieces = List.filled_by(count, i => mirror_piece(inverse.pieces, count - 1 - i))
  Inverse.new(pieces, -inverse.high, -inverse.low, inverse.cut_error)
}

fn mirror_piece(pieces: [Piece], index: Size) -> Piece {
  require index < pieces.size

  piece = pieces[index]
  (start, low, high) = (ticks - curve_end(pieces, index), -piece.high, -piece.low)
  if not is_sound(start, piece.rate, low, high, piece.grain) {
    panic("a piece's curve ends at a finite tick")
  }

  Piece { ..piece, start, curve: piece.curve.mirrored(), low, high }
}

// Returns the tick at which a piece's curve ends. Going by the next piece's start keeps these in
// order, whatever the rounding. In a restricted table, the last curve may end past the last tick.
fn curve_end(pieces: [Piece], index: Size) -> F64 {
  require index < pieces.size

  pieces.get(index + 1)?.start else (pieces[index].start + pieces[index].run())
}
