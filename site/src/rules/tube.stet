// One tube as it now is, and the reading that its pitch is worked out from.
import ./pitch { Millihertz, Note, Reading, TestPiece }
import ./plan { shortest_tube }

// A piece is known by its position in the list.
pub type Stage = planned(piece: Int) | needs_pipe | sawn(piece: Int, reading: Reading?)

// The length is a sawn tube's present one, and any other's finished one. `sized_by` is the
// measurement in use, or for a sawn tube the one that was in use when it was sawn.
pub data Tube {
  note: Note,
  length: Int,
  pitch: Millihertz,
  stage: Stage,
  sized_by: Reading? = none,
}

pub fn Tube.is_sawn(self) -> Bool { @stage is :sawn(..) }

pub fn Tube.is_measured(self) -> Bool { @stage is :sawn(_, some(_)) }

pub fn Tube.constant(self, test_piece: TestPiece) -> Int {
  if @stage is :sawn(_, some(own)) { return own.constant() }
  if @sized_by is some(other) { other.constant() } else { test_piece.constant() }
}

// Works out the pitch of a tube that has changed.
pub fn rung(tube: Tube, test_piece: TestPiece) -> Tube {
  claim result == Tube { ..tube, pitch: result.pitch }
  claim result.rings_true(test_piece)

  Tube { ..tube, pitch: tube.constant(test_piece) / (tube.length * tube.length) }
}

pub fn Tube.resized(self, reading: Reading, test_piece: TestPiece) -> Tube {
  length = right_length(reading.constant(), @note)
  rung(Tube { ..self, length, sized_by: reading }, test_piece)
}

pub fn right_length(constant: Int, note: Note) -> Int {
  claim result >= 80 and is_right(constant, result, note)

  max(pitch.nearest_length(constant, pitch.of_note(note)), shortest_tube)
}

// Pitch times length squared, by the tube's own measurement, or else by the one that sized it.
pub spec fn Tube.measured(self, test_piece: TestPiece) -> Int {
  if @stage is :sawn(_, some(own)) {
    10 * own.hertz.units * own.length * own.length
  } else if @sized_by is some(other) {
    10 * other.hertz.units * other.length * other.length
  } else {
    10 * test_piece.hertz.units * test_piece.length * test_piece.length
  }
}

pub spec fn Tube.rings_true(self, test_piece: TestPiece) -> Bool {
  @pitch * (@length * @length) <= @measured(test_piece) < (@pitch + 1) * (@length * @length)
}

// It's the nearest whole millimeter for the note, or else it's 80 mm, and even that is flat.
pub spec fn is_right(measured: Int, length: Int, note: Note) -> Bool {
  pitch.is_nearest(measured, length, pitch.of_note(note))
    or (length == 80 and measured < 80 * 80 * pitch.of_note(note))
}
