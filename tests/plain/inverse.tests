// The plain model of src/inverse.stet.
// plain.tests says what the model is for.

import ./piece { Piece }

const slots_per_piece = 16

pub type Inverse {
  pub readonly pieces: List<Piece>,
  pub readonly low: F64,
  pub readonly high: F64,
  pub readonly cut_error: F64,
  guide: List<Size>,
}
  where guide.size > 0
    and (every index in guide { index < pieces.size })
    and (every piece in pieces { low <= piece.low and piece.high <= high })
    and every i in 1..pieces.size {
      pieces[i - 1].start <= pieces[i].start and pieces[i - 1].high <= pieces[i].low
    }

pub fn Inverse.new(take pieces: List<Piece>, low: F64, high: F64, cut_error: F64 = 0.0) -> Inverse {
  require pieces.size > 0

  slots = pieces.size * slots_per_piece
  guide = List.filled_by(
    slots,
    slot => Size(pieces[1..].partition_point(piece => piece.start <= F64(slot) / F64(slots))),
  )
  Inverse { pieces, low, high, cut_error, guide }
}

pub fn Inverse.at(self, u: F64) -> F64 { @pieces[@piece_for(u)].quantile(u) }

fn Inverse.piece_for(self, u: F64) -> Int {
  var index: Int = @guide[(u * F64(@guide.size)).to_int_clamped(0, @guide.size - 1)]

  while u < @pieces[index].start and index > 0 { index -= 1 }
  while index + 1 < @pieces.size and @pieces[index + 1].start <= u { index += 1 }
  index
}
