import ./advice { Advice }
import ./design { Design }

test "a sawn tube takes its length and one saw loss, and the others stay where they were" {
  var work = started()
  expect places(work) == "AAABBC"
  work.saw(f4, 0, 657)
  expect lefts(work) == [1141, 1200, 900] and places(work) == "*AABBC"
}

test "a cut is refused if it's under 80 mm, or more than its piece can give" {
  var work = started()
  expect work.saw(a4, 2, 79) fails Refusal.too_short
  expect work.saw(a4, 2, each(899, Int.max_value())) fails Refusal.more_than_piece(2, 900)
  expect work == started()
  work.saw(a4, 2, 898)
  work.saw(f4, 0, 80)
  expect lefts(work) == [1718, 1200, 0] and places(work) == "**ABBA"
  expect work.tubes[1].pitch == 186_903
}

test "an entry is refused if its tube or its piece isn't there, or the tube's at another stage" {
  var work = started()
  expect work.saw(f4 + 1, 0, 657) fails Refusal.out_of_date
  expect work.saw(f4, each(-1, 3), 657) fails Refusal.out_of_date
  expect work.scrap(f4) fails Refusal.out_of_date
  expect work.measure(f4, 349.00) fails Refusal.out_of_date
  expect work.trim(f4, 600) fails Refusal.out_of_date
  work.saw(f4, 0, 657)
  expect work.saw(f4, 1, 657) fails Refusal.out_of_date
}

test "the allowance is charged for the tubes that are planned, and not again for one that's sawn" {
  var work = started(Design { stock: [3237], allowance: 6 })
  (length, left, planned) = each((663, 2572, "*AAAAA"), (664, 2571, "*AAAA-"))
  work.saw(f4, 0, length)
  expect lefts(work) == [left] and places(work) == planned
}

test "a scrapped tube is the next piece, and its note is planned again" {
  var work = started()
  work.saw(f4, 0, 567)
  work.scrap(f4)
  expect lefts(work) == [1231, 1200, 900, 567]
  expect work.tubes.all(tube => tube.stage is :planned(_))
  expect (work.tubes[0].length, work.tubes[0].pitch) == (657, 349_172)
}

test "with 12 pieces, a scrapped tube is thrown away, and no piece can be added" {
  var work = started(Design { stock: List.filled(11, PieceLength(700)) })
  work.add_piece(300)
  work.saw(f4, 0, 600)
  work.scrap(f4)
  expect work.pieces.size == 12 and lefts(work).sum() == 8000 - 602
  expect work.add_piece(300) fails Refusal.no_room
}

const right = Advice { finding: :right }
const measure_first = Advice { step: :measure_first }

fn trim_to(length: Int) -> Advice { Advice { step: :trim_to(length) } }

fn lowest(work: Progress) -> (Millihertz, Advice) {
  (work.tubes[0].pitch, advice.for_tube(work, work.tubes[0]))
}

test "a measured tube is its own test piece, at the length that it had then" {
  var work = started(Design { allowance: 6 })
  work.saw(f4, 0, 663)
  expect lowest(work) == (342_881, trim_to(657))
  work.measure(f4, 346.00)
  expect lowest(work) == (346_000, trim_to(660))
  work.trim(f4, 660)
  expect lowest(work) == (349_152, right)
  work.trim(f4, 659)
  expect lowest(work) == (350_213, Advice { finding: :short_by(1) })
  work.measure(f4, 347.00)
  expect lowest(work) == (347_000, trim_to(657))
  expect lefts(work)[0] == 1135 and work.tubes[1].pitch == 440_412
}

test "a pitch is taken up to half an octave from the original test piece's, however it was measured" {
  // At 400 mm the test piece says 942 Hz, and half an octave is 666.095 or 1,332.189.
  var work = started()
  work.saw(f4, 0, 400)
  work.measure(f4, each(666.10, 1332.18))
  far = each(666.09, 1332.19, 0.00, -942.00, Hundredths.units(Int.max_value()))
  expect work.measure(f4, far) fails Refusal.far_off(942_000)
  work.measure(f4, each(666.10, 1332.18))
}

test "a tube is trimmed to no more than it has, and no less than 80 mm" {
  var work = started()
  work.saw(f4, 0, 660)
  expect work.trim(f4, 661) fails Refusal.more_than_tube(660)
  expect work.trim(f4, 79) fails Refusal.too_short
  work.trim(f4, 660)
  work.trim(f4, 80)
  expect lowest(work) == (23_550_000, Advice { finding: :short_by(577) })
}

test "a scrapped tube is a piece of its present length, and its measurement is forgotten" {
  var work = started()
  work.saw(f4, 0, 663)
  work.measure(f4, 346.00)
  work.trim(f4, 600)
  work.scrap(f4)
  expect lefts(work) == [1135, 1200, 900, 600] and work.tubes[0].pitch == 349_172
  work.saw(f4, 0, 663)
  expect lowest(work) == (342_881, trim_to(657))
}

test "the longest tube of very thin pipe still has a pitch" {
  var thin = started(Design {
    stock: [12_000, 900],
    test_length: 125,
    test_hertz: 20.00,
    size: 36,
    count: 3,
  })

  thin.saw(thin.tubes[0].note, 0, 11_998)
  expect thin.tubes[0].pitch == 2
}

test "a tube can be measured far outside a test piece's ranges" {
  var fat = started(Design {
    stock: [12_000, 12_000, 12_000],
    test_length: 3000,
    test_hertz: 10000.00,
    size: 0,
    count: 3,
  })

  fat.saw(fat.tubes[0].note, 0, 80)
  fat.measure(fat.tubes[0].note, 19_000_000.00)
  expect lowest(fat) == (19_000_000_000, Advice { finding: :short_by(10_699) })
}

// F4 is sawn at 657 mm and measured, and the rest are sized from it.
fn sized_from_f4(hertz: Hundredths, chosen: Design = Design { stock: [6000] }) -> Progress {
  var work = started(chosen)
  work.saw(f4, 0, 657)
  work.measure(f4, hertz)
  work.size_from(f4)
  work
}

test "only a measured tube sizes the rest, and measuring it doesn't" {
  var work = started(Design { stock: [6000] })
  expect work.size_from(each(f4, f4 + 1)) fails Refusal.out_of_date
  work.saw(f4, 0, 657)
  expect work.size_from(f4) fails Refusal.out_of_date
  work.measure(f4, 354.00)
  expect lengths(work) == [657, 585, 537, 507, 465, 438] and work.sizing is none
  work.size_from(f4)
  expect lengths(work) == [657, 589, 540, 510, 468, 441] and work.offcut(0) == 2783
  expect work.tubes[1].pitch == 440_456
}

test "the measurement stays in use when its tube is trimmed, measured again or scrapped" {
  var work = sized_from_f4(354.00)
  work.trim(f4, 650)
  work.measure(f4, 352.00)
  work.scrap(f4)
  expect work.sizing == Sizing { note: f4, reading: Reading { length: 657, hertz: 354.00 } }
  expect lengths(work) == [661, 589, 540, 510, 468, 441] and work.tubes[0].pitch == 349_728
}

test "a sawn tube keeps the measurement that it was sawn by, whichever is used later" {
  var work = started(Design { stock: [6000] })
  work.saw(a4, 0, 590)
  work.saw(f4, 0, 657)
  work.measure(f4, 354.00)
  work.size_from(f4)
  work.saw(c5, 0, 545)
  work.measure(f4, 340.00)
  work.size_from(f4)
  work.trim(a4, 585)
  work.trim(c5, 540)

  // A4 goes by the test piece, C5 by 354 Hz, and D5 by 340 Hz.
  expect work.tubes[1..4].map(tube => (tube.length, tube.pitch, advice.for_tube(work, tube))) == [
    (585, 440_412, measure_first),
    (540, 524_018, measure_first),
    (500, 587_042, Advice { step: :saw(0, 500) }),
  ]

  // C5 is advised again once the measurement that it goes by is back in use.
  work.measure(f4, 354.00)
  work.size_from(f4)
  expect work.tubes[1..3].map(tube => advice.for_tube(work, tube)) == [measure_first, right]
}

test "tubes that no longer fit need pipe, and get it back if they're sized shorter" {
  var work = sized_from_f4(354.00, chosen: Design { stock: [3201] })
  expect places(work) == "*AAAA-" and work.missing_piece() == 443
  work.measure(f4, 349.00)
  work.size_from(f4)
  expect places(work) == "*AAAAA"
}

test "a tube that has outgrown its piece moves, and the others stay" {
  // A4 and C5 had 15 mm to spare in A, and now take 20 mm more.
  work = sized_from_f4(362.00, chosen: Design { stock: [1800, 1200, 900, 600] })
  expect places(work) == "*ADBBC"
}

test "no tube is sized under 80 mm, and one that's held there rings as that length does" {
  // The notes are C4, E4 and G4. By what she measures they're 84, 75 and 69 mm.
  var work = started(Design { test_length: 92, test_hertz: 349.23, size: 0, count: 3 })
  work.saw(60, 0, 100)
  work.measure(60, 210.00)
  work.size_from(60)
  expect work.tubes[1..].map(tube => (tube.length, tube.pitch)) == [(80, 328_125), (80, 328_125)]
  work.saw(67, 0, 80)
  expect advice.for_tube(work, work.tubes[2]) == Advice { finding: :stays_flat }
}

test "the longest tube of the thinnest pipe still has a pitch, by the flattest measurement" {
  var thin = started(Design {
    stock: [12_000, 900],
    test_length: 111,
    test_hertz: 20.00,
    kerf: 0,
    scale: :hirajoshi,
    mood: :playful,
    size: 36,
    count: 3,
  })

  thin.saw(27, 1, 80)
  thin.measure(27, 27.23)
  thin.size_from(27)
  thin.saw(24, 0, 12_000)
  expect thin.tubes[0].pitch == 1
}
