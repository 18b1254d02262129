// How far the cutting of a plan has got. The page shows and plays this, even before the first cut.
import ./pitch { Millihertz, Note }
import ./plan { Plan, shortest_tube }

// `left` is what she has of a piece now.
pub data Piece { whole: Size, left: Size }

// A piece is known by its position in the list.
pub type Stage = planned(piece: Int)

pub data Tube { note: Note, length: Int, pitch: Millihertz, stage: Stage }

pub type Progress {
  pub readonly plan: Plan,
  pub readonly pieces: List<Piece>,
  pub readonly tubes: List<Tube>,
}
  // No plan uses pipe that she doesn't have.
  claim every tube in @tubes {
    if tube.stage is :planned(at) { 0 <= at < @pieces.size }
  }
  claim every at, piece in @pieces { planned_from(@tubes, at, @plan.pipe) <= piece.left }
  // The notes stay put.
  claim @tubes.size == @plan.tubes.size
  claim every i, tube in @tubes {
    tube.note == @plan.tubes[i].note and tube.length >= shortest_tube
  }

spec fn planned_from(tubes: [Tube], piece: Int, pipe: plan.Pipe) -> Int {
  tubes.sum(tube => {
    if tube.stage == :planned(piece) { tube.length + pipe.allowance + pipe.kerf } else { 0 }
  })
}

pub fn Progress.new(grown: Plan) -> Progress {
  claim result.plan == grown and result.pieces.map(piece => piece.left) == grown.pipe.stock
  claim every i, tube in grown.tubes {
    result.tubes[i]
      == Tube { note: tube.note, length: tube.length, pitch: tube.pitch, stage: :planned(tube.piece) }
  }

  tubes = grown.tubes.map(tube => {
    Tube { note: tube.note, length: tube.length, pitch: tube.pitch, stage: :planned(tube.piece) }
  })

  Progress { plan: grown, pieces: grown.pipe.stock.map(whole => Piece { whole, left: whole }), tubes }
}

// What will be left of a piece once its planned tubes are sawn.
pub fn Progress.offcut(self, piece: Int) -> Int {
  require 0 <= piece < @pieces.size
  claim result >= 0
  claim planned_from(@tubes, piece, @plan.pipe) + result == @pieces[piece].left

  pipe = @plan.pipe
  @pieces[piece].left - @tubes.sum(tube => {
    if tube.stage == :planned(piece) { tube.length + pipe.allowance + pipe.kerf } else { 0 }
  })
}

// The length at which an unsawn tube is to be sawn.
pub fn Progress.saw_length(self, tube: Tube) -> Int { tube.length + @plan.pipe.allowance }
