fn pieces(lengths: [Size], stock: [Size]) -> List<Int>? {
  (try pack(lengths, stock)).map(cut => cut.piece)
}

test "a piece can be used to its last millimeter, and no further" {
  expect pieces([600, 400], [1000]) == some([0, 0])
  expect pieces([600, 400], [999]) is none
}

test "two short pieces don't make a long one" {
  expect pieces([600], [500, 500]) is none
  expect pieces([600], []) is none
}

test "it goes back on a first choice that leaves no room" {
  expect pieces([500, 400, 300], [700, 500]) == some([1, 0, 0])
}

type Short = Int where 0 <= it <= 9

test "it packs just what trying every choice of pieces does" (a: [Short; 4], b: [Short; 3]) {
  lengths: List<Size> = a.map(length => Size(length))
  stock: List<Size> = b.map(length => Size(length + 2))
  var is_possible = false
  for choice in 0..81 {
    var taken = [0; 3]
    for i, length in lengths { taken[choice / 3.pow(i) % 3] += length }
    if taken[0] <= stock[0] and taken[1] <= stock[1] and taken[2] <= stock[2] { is_possible = true }
  }

  expect (pack(lengths, stock) is not none) == is_possible
}

// If each cut of nothing were tried in every piece, this would take 12 to the power of 20 steps.
test "cuts of nothing don't slow the search" {
  expect pieces(List.filled(20, Size(0)) + [600], List.filled(12, Size(500))) is none
}
