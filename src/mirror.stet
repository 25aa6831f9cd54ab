// Turns an inverse table for X into one for -X, whose draws still rise.

import ./inverse { Inverse }
import ./piece { Piece, is_sound, ticks }

// The new table's draw for u is minus the old one's for 1 - u, apart from rounding.
pub fn mirror(inverse: Inverse) -> Inverse {
  claim identical((result.low, result.high), (-inverse.high, -inverse.low))
  claim result.pieces.size == inverse.pieces.size
  claim every i, image in result.pieces {
    is_image(image, inverse.pieces[inverse.pieces.size - 1 - i])
  }

  count = inverse.pieces.size
  pieces = List.filled_by(count, i => mirror_piece(inverse.pieces, count - 1 - i))
  prove every i in 1..count { pieces[i - 1].start <= pieces[i].start } by {
    starts_reverse(inverse, count - 1 - i)
  }

  Inverse.new(pieces, -inverse.high, -inverse.low, inverse.cut_error)
}

spec fn is_image(image: Piece, piece: Piece) -> Bool {
  identical((image.low, image.high, image.error), (-piece.high, -piece.low, piece.error))
}

fn mirror_piece(pieces: [Piece], index: Size) -> Piece {
  require index < pieces.size

  piece = pieces[index]
  (start, low, high) = (ticks - curve_end(pieces, index), -piece.high, -piece.low)
  if not is_sound(start, piece.rate, low, high, piece.grain) {
    panic("a piece's curve ends at a finite tick")
  }

  Piece { ..piece, start, curve: piece.curve.mirrored(), low, high }
}

// Returns the tick at which a piece's curve ends. Going by the next piece's start keeps these in
// order, whatever the rounding. In a restricted table, the last curve may end past the last tick.
fn curve_end(pieces: [Piece], index: Size) -> F64 {
  require index < pieces.size

  pieces.get(index + 1)?.start else (pieces[index].start + pieces[index].run())
}

proof fn starts_reverse(inverse: Inverse, index: Size) {
  require index + 1 < inverse.pieces.size

  claim ticks - curve_end(inverse.pieces, index + 1) <= ticks - curve_end(inverse.pieces, index)

  next = inverse.pieces[index + 1]
  prove next.run() >= 0.0
  prove next.start <= next.start + next.run()
  prove curve_end(inverse.pieces, index) <= curve_end(inverse.pieces, index + 1)
}
