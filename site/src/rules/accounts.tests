import ./design { Design }

test "the highest tube needs pipe when one must, and the shortest extra piece gives it a place" {
  var work = started(Design { stock: [3201] })
  work.saw(a4, 0, 585)
  work.saw(f4, 0, 640)
  work.scrap(f4)
  expect lefts(work) == [1972, 640] and places(work) == "A*AAB-"
  expect work.missing_piece() == 440
  work.add_piece(439)
  expect places(work) == "A*AAB-"
  work.add_piece(440)
  expect places(work) == "A*AABD"
}

test "her leftovers are longest first, 12 at most, and none empty" {
  var work = started(Design { stock: [100, 659, 587] + List.filled(9, PieceLength(550)) })
  work.saw(f4, 1, 657)
  work.saw(a4, 2, 585)
  work.saw(72, 3, 540)
  work.trim(72, 537)
  expect work.leftovers(false) == List.filled(8, PieceLength(550)) + [100, 8]
  expect work.leftovers(true) == [657, 585] + List.filled(8, PieceLength(550)) + [537, 100]
}

test "a tube that's sized longer than any piece can be needs pipe, and none is offered" {
  var work = started(Design {
    stock: [12_000, 12_000, 12_000],
    test_length: 3000,
    test_hertz: 10000.00,
    size: 7,
    count: 3,
  })

  note = work.tubes[2].note
  work.saw(note, 2, 3000)
  work.measure(note, 14000.00)
  work.size_from(note)
  expect lengths(work) == [13_431, 11_966, 3000] and places(work) == "-B*"
  expect work.missing_piece() is none
}
