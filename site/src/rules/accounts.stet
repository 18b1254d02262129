// Each piece's account: what's been sawn from it, what's left, and what will be.
part of progress

// A cut that she's made. It stays on its piece's account, whatever becomes of the tube.
pub data Sawn { note: Note, length: Int }

// `left` is what she has of a piece now.
pub data Piece { whole: Size, cuts: List<Sawn> = [], left: Size }

// What will be left of a piece once its planned tubes are sawn.
pub fn Progress.offcut(self, piece: Int) -> Int {
  require 0 <= piece < @pieces.size
  claim result >= 0
  claim planned_from(@tubes, piece, @plan.pipe) + result == @pieces[piece].left

  pipe = @plan.pipe
  @pieces[piece].left - @tubes.sum(tube => {
    if tube.stage == :planned(piece) { tube.length + pipe.allowance + pipe.kerf } else { 0 }
  })
}

// The shortest extra piece with which all the unsawn tubes could be cut.
pub fn Progress.missing_piece(self) -> PieceLength? {
  shortfall.shortest_extra(needs_of(@tubes, @plan.pipe), @pieces.map(piece => piece.left))
}

// This counts a tube that she has since scrapped.
pub fn Progress.has_cuts(self) -> Bool { @pieces.any(piece => not piece.cuts.is_empty()) }

// The pipe that she'd take back to the dials.
pub fn Progress.leftovers(self, with_tubes: Bool) -> Stock {
  // Each is pipe that she really has, and the longest is first.
  claim every length in result {
    (any piece in @pieces { piece.left == length })
      or (with_tubes and any tube in @tubes { tube.is_sawn() and tube.length == length })
  }

  claim every i in 1..result.size { result[i - 1] >= result[i] }

  var lengths = @pieces.map(piece => Int(piece.left)).filter(left => left > 0)
  if with_tubes {
    lengths += @tubes.filter(tube => tube.is_sawn()).map(tube => tube.length)
  }

  lengths.sort_by(length => -length)
  lengths.truncate(most_pieces)
  Stock(lengths.map(length => PieceLength(length)))
}
