// How far the cutting of a plan has got. The page shows and plays this, even before the first cut.
import ./design { PieceLength, Stock, most_pieces }
import ./packing
import ./pitch { Hundredths, Millihertz, Note, Reading, TestPiece }
import ./plan { Pipe, Plan, shortest_tube }
import ./replanning { cuts_all, needs_of, planned_from, replan }
import ./shortfall
import ./tube { Basis, Stage, Tube, is_right, rings_alike, rung }

part accounts, entries

// The measurement that the rest are sized from. It's a copy, which outlasts any change to its tube.
pub data Sizing { note: Note, reading: Reading }

pub type Progress {
  pub readonly plan: Plan,
  pub readonly pieces: List<Piece>,
  pub readonly tubes: List<Tube>,
  pub readonly sizing: Sizing? = none,
}
  // Every millimeter is accounted for.
  claim every piece in @pieces {
    piece.cuts.sum(cut => cut.length + @plan.pipe.kerf) + piece.left == piece.whole
  }
  // No plan uses pipe that she no longer has.
  claim @pieces.size > 0
  claim every tube in @tubes {
    if tube.stage is :planned(at) { 0 <= at < @pieces.size }
  }
  claim every at, piece in @pieces { planned_from(@tubes, at, @plan.pipe) <= piece.left }
  // A tube needs pipe only if there's no way at all to cut every unsawn one from what's left.
  claim if any tube in @tubes { tube.stage == :needs_pipe } {
    every cuts: List<packing.Cut> { not cuts_all(cuts, @tubes, @pieces, @plan.pipe) }
  }
  // The notes stay put, and an unsawn tube has the plan's length until the rest are sized.
  claim @tubes.size == @plan.tubes.size
  claim every i, tube in @tubes {
    tube.note == @plan.tubes[i].note
      and tube.length >= shortest_tube
      and (tube.stage is :sawn(_) or @sizing is not none or tube.length == @plan.tubes[i].length)
  }
  // An unsawn tube goes by the measurement in use, and has its note's right length by that.
  claim every tube in @tubes {
    tube.is_sawn() or match @sizing {
      none => tube.basis == :test_piece
      some(sizing) => tube.basis == :sizing(sizing.reading)
        and is_right(tube.measured(@plan.pipe.test_piece), tube.length, tube.note)
    }
  }
  // Each tube rings as it now is, to within a thousandth of a hertz.
  claim every tube in @tubes { tube.rings_true(@plan.pipe.test_piece) }

pub fn Progress.new(grown: Plan) -> Progress {
  claim result.plan == grown and result.pieces.size == grown.pipe.stock.size
  claim result.sizing is none
  claim every at, whole in grown.pipe.stock { result.pieces[at] == Piece { whole, left: whole } }
  claim every i, tube in grown.tubes {
    result.tubes[i] == Tube {
      note: tube.note,
      length: tube.length,
      pitch: tube.pitch,
      stage: :planned(tube.piece),
    }
  }

  tubes = grown.tubes.map(tube => {
    Tube { note: tube.note, length: tube.length, pitch: tube.pitch, stage: :planned(tube.piece) }
  })

  Progress {
    plan: grown,
    pieces: grown.pipe.stock.map(whole => Piece { whole, left: whole }),
    tubes,
  }
}

// What the unsawn tubes go by.
pub fn Progress.basis_in_use(self) -> Basis {
  claim (result == :test_piece) == (@sizing is none)
  claim if @sizing is some(sizing) { result == :sizing(sizing.reading) }

  @sizing.map(it => Basis.sizing(it.reading)) else :test_piece
}

// The length at which an unsawn tube is to be sawn.
pub fn Progress.saw_length(self, tube: Tube) -> Int { tube.length + @plan.pipe.allowance }
