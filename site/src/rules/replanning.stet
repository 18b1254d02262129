// Plans the unsawn tubes again after an entry, from what's left of the pieces.
import ./packing
import ./placing
import ./plan { Pipe }
import ./progress { Piece }
import ./tube { Stage, Tube }

pub fn replan(tubes: [Tube], pieces: [Piece], pipe: Pipe) -> List<Tube> {
  claim result.size == tubes.size
  claim every i, tube in tubes { is_replanned(result[i], tube, pieces.size) }
  claim every at, piece in pieces { planned_from(result, at, pipe) <= piece.left }
  claim if any tube in result { tube.stage == :needs_pipe } {
    every cuts: List<packing.Cut> { not cuts_all(cuts, result, pieces, pipe) }
  }

  needs = needs_of(tubes, pipe)
  before = List.filled_by(tubes.size, i => match tubes[i].stage {
    :planned(piece) => packing.Cut { length: needs[i], piece }
    else => packing.Cut { length: 0, piece: 0 }
  })

  stock = pieces.map(piece => piece.left)
  cuts = placing.place(needs, before, stock)

  // Any way to cut them all is a packing, so `place` has found one if there is one.
  prove every way: List<packing.Cut> {
    if cuts_all(way, tubes, pieces, pipe) { packing.is_packing(way, needs, stock) }
  }

  var planned = List<Tube>()
  for i, cut in cuts {
    // The tubes take from each piece just what the cuts do.
    invariant every at in 0..pieces.size {
      planned_from(planned, at, pipe) == packing.taken_from(cuts[..i], at)
    }

    stage: Stage = if tubes[i].is_sawn() {
      tubes[i].stage
    } else if cut.length > 0 {
      :planned(cut.piece)
    } else {
      :needs_pipe
    }

    planned.push(Tube { ..tubes[i], stage })
  }

  planned
}

pub fn needs_of(tubes: [Tube], pipe: Pipe) -> List<Size> {
  claim result.size == tubes.size
  claim every i, tube in tubes {
    result[i] == (if tube.stage is :sawn(_) { 0 } else { tube.length + pipe.allowance + pipe.kerf })
  }

  tubes.map(tube => Size(if tube.is_sawn() { 0 } else { tube.length + pipe.allowance + pipe.kerf }))
}

// Only an unsawn tube's place has changed, and it's in a piece that she has.
spec fn is_replanned(after: Tube, before: Tube, piece_count: Int) -> Bool {
  after == Tube { ..before, stage: after.stage }
    and (if before.is_sawn() { after.stage == before.stage } else { not after.is_sawn() })
    and (if after.stage is :planned(at) { 0 <= at < piece_count })
}

pub spec fn planned_from(tubes: [Tube], piece: Int, pipe: Pipe) -> Int {
  tubes.sum(tube => {
    if tube.stage == :planned(piece) { tube.length + pipe.allowance + pipe.kerf } else { 0 }
  })
}

// These cuts give every unsawn tube all that it needs, from what's left.
pub spec fn cuts_all(cuts: [packing.Cut], tubes: [Tube], pieces: [Piece], pipe: Pipe) -> Bool {
  cuts.size == tubes.size
    and (every i, cut in cuts {
      0 <= cut.piece < pieces.size
        and cut.length
          == (if tubes[i].stage is :sawn(_) {
            0
          } else {
            tubes[i].length + pipe.allowance + pipe.kerf
          })
    })
    and (every at, piece in pieces { packing.taken_from(cuts, at) <= piece.left })
}
