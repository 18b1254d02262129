// Notes, pitches, and the rule that a tube's pitch falls with its length squared.

// Notes are counted in semitones, as in MIDI, so 60 is middle C and 69 is the A of 440 Hz.
pub type Note = Int where 0 <= it <= 180

// Pitches are whole thousandths of a hertz, so that the rules about them are exact.
pub type Millihertz = Int

pub type Hundredths = Decimal(2)
pub type TestHertz = Hundredths where 20.00 <= it <= 10000.00
pub type TestLength = Int where 50 <= it <= 3000

// A length of the pipe and the pitch that it rang at, from which any other length's pitch follows.
pub data Reading { length: Int, hertz: Hundredths } where length > 0 and hertz > 0.00

// The reading that a design starts from. A sawn tube's can be far longer, or ring far higher.
pub type TestPiece = Reading
  where TestLength.of(it.length) is not none and TestHertz.of(it.hertz) is not none

const letters: List<Text> = ["C", "C♯", "D", "D♯", "E", "F", "F♯", "G", "G♯", "A", "A♯", "B"]

pub fn letter_of(note: Int) -> Text { letters[note.floor_mod(12)] }

pub fn name_of(note: Int) -> Text { "{letter_of(note)}{note.floor_div(12) - 1}" }

pub fn of_note(note: Note) -> Millihertz {
  (440_000.0 * (F64(note - 69) / 12.0).exp2()).round().to_int() else panic("a note has a pitch")
}

pub fn in_hertz(pitch: Millihertz) -> F64 { F64(pitch) / 1000.0 }

// How far a pitch is above a note, in hundredths of a semitone.
pub fn cents_above(pitch: Millihertz, note: Int) -> Int {
  cents = 1200.0 * (F64(pitch) / 440_000.0).log2() - 100.0 * F64(note - 69)
  cents.round().to_int() else panic("a pitch is above zero")
}

pub fn nearest_note(pitch: Millihertz) -> Int { (cents_above(pitch, 0) + 50).floor_div(100) }

pub fn Reading.pitch(self) -> Millihertz { @hertz.units * 10 }

// Pitch times length squared is the same for every tube that's cut from one pipe.
pub fn Reading.constant(self) -> Int { @pitch() * @length * @length }

// The claims have their own copy of that, so that a slip in the code's can't change them too.
pub spec fn Reading.measured(self) -> Int { 10 * @hertz.units * @length * @length }

pub fn TestPiece.pitch_at(self, length: Int) -> Millihertz {
  require length > 0
  claim result * (length * length) <= @measured() < (result + 1) * (length * length)

  @constant() / (length * length)
}

// Half a millimeter more would be flat, and half a millimeter less wouldn't.
pub spec fn TestPiece.is_nearest_length(self, length: Int, pitch: Millihertz) -> Bool {
  is_nearest(@measured(), length, pitch)
}

pub spec fn is_nearest(constant: Int, length: Int, pitch: Millihertz) -> Bool {
  4 * constant < (2 * length + 1) * (2 * length + 1) * pitch
    and (length == 0 or (2 * length - 1) * (2 * length - 1) * pitch <= 4 * constant)
}

// The whole number of millimeters that's nearest to the exact length for a pitch.
pub fn TestPiece.length_for(self, pitch: Millihertz) -> Int {
  require pitch > 0
  claim @is_nearest_length(result, pitch)

  nearest_length(@constant(), pitch)
}

pub fn nearest_length(constant: Int, pitch: Millihertz) -> Int {
  require constant >= 0 and pitch > 0
  claim is_nearest(constant, result, pitch)

  half_millimeters = (4 * constant / pitch).isqrt()
  (half_millimeters + 1) / 2
}

// Whether a pitch is within half an octave of what this predicts for a length. Half an octave is a
// ratio whose square is 2.
pub fn TestPiece.is_near(self, hertz: Hundredths, length: Int) -> Bool {
  require length > 0
  spec found = 10 * hertz.units * length * length
  claim result
    == (found > 0
      and found * found <= 2 * @measured() * @measured()
      and @measured() * @measured() <= 2 * found * found)

  expected = i128(@constant())
  heard = 10 * i128(hertz.units) * length * length
  prove heard == found and expected == @measured() and expected > 0
  proof far_above(found, @measured())

  // This keeps the squares below from overflowing.
  if not (0 < heard <= 2 * expected) { return false }
  heard * heard <= 2 * expected * expected and expected * expected <= 2 * heard * heard
}

// More than an octave above is more than half an octave above.
proof fn far_above(found: Int, predicted: Int) {
  claim if found > 2 * predicted > 0 { found * found > 2 * predicted * predicted }
}
