import ./design { Design }
import ./pitch { Hundredths }
import ./progress { a4, f4, started }

test "a tube is never to be trimmed under 80 mm" {
  // The top note, G4, is 87 mm of this pipe, but 73 mm by what she measures.
  var work = started(Design { test_length: 92, test_hertz: 349.23, size: 0, count: 3 })
  note = work.tubes[2].note
  work.saw(note, 0, 92)
  work.measure(note, 250.00)
  expect for_tube(work, work.tubes[2]) == Advice { step: :trim_to(80), finding: :stays_flat }
  work.trim(note, 80)
  expect for_tube(work, work.tubes[2]) == Advice { finding: :stays_flat }
}

test "a tube whose note rounds to 80 mm is right at that, and one that rounds to 79 stays flat" {
  // G4 is 391.995 Hz, which is 79.5 mm of a pipe whose 80 mm rings at 387.11 Hz.
  (units, finding) = each((38_712, Finding.right), (38_710, Finding.stays_flat))
  var work = started(Design { test_length: 92, test_hertz: 349.23, size: 0, count: 3 })
  work.saw(67, 0, 80)
  work.measure(67, Hundredths.units(units))
  expect for_tube(work, work.tubes[2]) == Advice { finding }
}

test "a tube that went by the test piece is to be measured, even if the one in use is just like it" {
  var work = started(Design { stock: [6000] })
  work.saw(a4, 0, 590)
  work.saw(f4, 0, 400)
  work.measure(f4, 942.00)
  work.size_from(f4)
  expect for_tube(work, work.tubes[1]) == Advice { step: :measure_first }
}
