// One tube as it now is, and the reading that its pitch is worked out from.
import ./pitch { Millihertz, Note, Reading, TestPiece }
import ./plan { shortest_tube }

// A piece is known by its position in the list.
pub type Stage = planned(piece: Int) | needs_pipe | sawn(piece: Int)

// What a tube goes by. It starts with the test piece, and until it's sawn it takes each reading
// that the rest are sized from. Once it's sawn, it keeps what it had until she measures it.
pub type Basis = test_piece | sizing(Reading) | own(Reading)

// The length is a sawn tube's present one, and any other's finished one.
pub data Tube {
  note: Note,
  length: Int,
  pitch: Millihertz,
  stage: Stage,
  basis: Basis = :test_piece,
} where length >= shortest_tube

pub fn Tube.is_sawn(self) -> Bool { @stage is :sawn(_) }

pub fn Tube.is_measured(self) -> Bool { @basis is :own(_) }

pub fn Tube.reading(self, test_piece: TestPiece) -> Reading {
  match @basis {
    :test_piece => test_piece
    :sizing(reading) | :own(reading) => reading
  }
}

// Works out the pitch of a tube that has changed.
pub fn rung(tube: Tube, test_piece: TestPiece) -> Tube {
  claim result == Tube { ..tube, pitch: result.pitch }
  claim result.rings_true(test_piece)

  Tube { ..tube, pitch: tube.reading(test_piece).constant() / (tube.length * tube.length) }
}

pub fn Tube.resized(self, reading: Reading, test_piece: TestPiece) -> Tube {
  length = right_length(reading.constant(), @note)
  rung(Tube { ..self, length, basis: :sizing(reading) }, test_piece)
}

fn right_length(constant: Int, note: Note) -> Int {
  claim result >= 80 and is_right(constant, result, note)

  max(pitch.nearest_length(constant, pitch.of_note(note)), shortest_tube)
}

// Pitch times length squared, by what the tube goes by. The claims have their own copy of that, so
// that a slip in the code's can't change them too.
pub spec fn Tube.measured(self, test_piece: TestPiece) -> Int {
  match @basis {
    :test_piece => test_piece.measured()
    :sizing(reading) | :own(reading) => reading.measured()
  }
}

pub spec fn Tube.rings_true(self, test_piece: TestPiece) -> Bool {
  @pitch * (@length * @length) <= @measured(test_piece) < (@pitch + 1) * (@length * @length)
}

// It's the nearest whole millimeter for the note, or else it's 80 mm, and even that is flat.
pub spec fn is_right(measured: Int, length: Int, note: Note) -> Bool {
  pitch.is_nearest(measured, length, pitch.of_note(note))
    or (length == 80 and measured < 80 * 80 * pitch.of_note(note))
}

// A tube's length and what it goes by leave it only one pitch.
pub proof fn rings_alike(one: Tube, other: Tube, test_piece: TestPiece) {
  require one.rings_true(test_piece) and other.rings_true(test_piece)
  claim if one.length == other.length and one.basis == other.basis { one.pitch == other.pitch }
}
