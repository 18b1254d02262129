import ./design { Design }

// The sample's tubes are F4 657, A4 585, C5 537, D5 507, F5 465 and G5 438.
const f4 = 65
const a4 = 69

fn started(chosen: Design = Design {}) -> Progress { Progress(chosen.grow() else panic("it fits")) }

fn lefts(work: Progress) -> List<Size> { work.pieces.map(piece => piece.left) }

// Each tube's planned piece, where "*" is sawn and "-" needs pipe.
fn places(work: Progress) -> Text {
  work.tubes
    .map(tube => match tube.stage {
      :planned(piece) => "{Char(u8(65 + piece))}"
      :needs_pipe => "-"
      :sawn(..) => "*"
    })
    .join("")
}

test "a sawn tube takes its length and one saw loss, and the others stay where they were" {
  var work = started()
  expect places(work) == "AAABBC"
  work.saw(f4, 0, 657)
  expect lefts(work) == [1141, 1200, 900] and places(work) == "*AABBC"
}

test "a cut is refused if it's under 80 mm, or more than its piece can give" {
  var work = started()
  expect work.saw(a4, 2, 79) fails Refusal.too_short
  expect work.saw(a4, 2, each(899, Int.max_value())) fails Refusal.more_than_piece(2, 900)
  expect work == started()
  work.saw(a4, 2, 898)
  work.saw(f4, 0, 80)
  expect lefts(work) == [1718, 1200, 0] and places(work) == "**ABBA"
  expect work.tubes[1].pitch == 186_903
}

test "an entry is refused if its tube or its piece isn't there, or the tube's at another stage" {
  var work = started()
  expect work.saw(f4 + 1, 0, 657) fails Refusal.out_of_date
  expect work.saw(f4, each(-1, 3), 657) fails Refusal.out_of_date
  expect work.scrap(f4) fails Refusal.out_of_date
  work.saw(f4, 0, 657)
  expect work.saw(f4, 1, 657) fails Refusal.out_of_date
}

test "the allowance is charged for the tubes that are planned, and not again for one that's sawn" {
  var work = started(Design { stock: [3237], allowance: 6 })
  (length, left, planned) = each((663, 2572, "*AAAAA"), (664, 2571, "*AAAA-"))
  work.saw(f4, 0, length)
  expect lefts(work) == [left] and places(work) == planned
}

test "a scrapped tube is the next piece, and its note is planned again" {
  var work = started()
  work.saw(f4, 0, 567)
  work.scrap(f4)
  expect lefts(work) == [1231, 1200, 900, 567]
  expect work.tubes.all(tube => tube.stage is :planned(_))
  expect (work.tubes[0].length, work.tubes[0].pitch) == (657, 349_172)
}

test "with 12 pieces, a scrapped tube is thrown away, and no piece can be added" {
  var work = started(Design { stock: List.filled(11, PieceLength(700)) })
  work.add_piece(300)
  work.saw(f4, 0, 600)
  work.scrap(f4)
  expect work.pieces.size == 12 and lefts(work).sum() == 8000 - 602
  expect work.add_piece(300) fails Refusal.no_room
}

test "the highest tube needs pipe when one must, and the shortest extra piece gives it a place" {
  var work = started(Design { stock: [3201] })
  work.saw(a4, 0, 585)
  work.saw(f4, 0, 640)
  work.scrap(f4)
  expect lefts(work) == [1972, 640] and places(work) == "A*AAB-"
  expect work.missing_piece() == 440
  work.add_piece(439)
  expect places(work) == "A*AAB-"
  work.add_piece(440)
  expect places(work) == "A*AABD"
}
