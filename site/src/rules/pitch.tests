const test_piece: TestPiece = Reading { length: 400, hertz: 880.00 }

test "notes have their usual names and pitches" {
  expect [60, 61, 69, 71, 108].map(name_of) == ["C4", "C♯4", "A4", "B4", "C8"]
  expect of_note(69) == 440_000
  expect of_note(60) == 261_626
}

test "each note of an octave has its own name" {
  expect List.filled_by(13, step => name_of(48 + step)).join(" ")
    == "C3 C♯3 D3 D♯3 E3 F3 F♯3 G3 G♯3 A3 A♯3 B3 C4"
}

// The proofs take `of_note` on trust, so this tries all of its inputs.
test "every note is an equal semitone above the last, to the nearest thousandth of a hertz" {
  var exact = 8175.798915643707
  for note in 0..=180 {
    expect F64(of_note(note)).is_near(exact, 0.501)
    exact *= 1.0594630943592953
  }
}

test "twice the length is a quarter of the pitch" {
  expect test_piece.pitch_at(400) == 880_000
  expect test_piece.pitch_at(800) == 220_000
  expect test_piece.length_for(220_000) == 800
}

test "a length is rounded to the nearest millimeter, up or down" {
  expect test_piece.length_for(440_000) == 566      // It's 565.69.
  expect test_piece.length_for(of_note(74)) == 490  // It's 489.62.
  expect test_piece.length_for(of_note(76)) == 462  // It's 462.14.
}

test "a pitch is named by its nearest note" {
  expect (nearest_note(450_000), cents_above(450_000, 69)) == (69, 39)
  expect (nearest_note(455_000), cents_above(455_000, 70)) == (70, -42)
}

test "a test piece's own pitch gives its own length" (length: TestLength, hertz: TestHertz) {
  piece: TestPiece = Reading { length, hertz }
  expect piece.length_for(piece.pitch_at(piece.length)) == piece.length
}
