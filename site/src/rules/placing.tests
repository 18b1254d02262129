import random

// Each tube's piece, where "-" is no place.
fn placed(needs: [Size], pieces: Str, stock: [Size]) -> Text {
  before = List.filled_by(needs.size, i => match pieces[i] {
    '-' => Cut { length: 0, piece: 0 }
    else => Cut { length: needs[i], piece: Int(pieces[i] - 'A') }
  })

  place(needs, before, stock)
    .map(cut => if cut.length == 0 { "-" } else { "{Char(u8(65 + cut.piece))}" })
    .join("")
}

test "tubes that still fit stay where they were, though an earlier piece has room" {
  expect placed([500, 0, 300], "C-B", [2000, 300, 500]) == "C-B"
}

test "a tube that had no place, or has lost it, is fitted around the others" {
  expect placed([500, 400, 300], "ABC", [2000, 400, 0]) == "ABA"
  expect placed([500, 400, 300], "-AA", [900, 500]) == "BAA"
}

test "tubes move if that's the only way to cut them all" {
  expect placed([500, 400, 300], "-BA", [700, 500]) == "BAA"
  expect placed([500, 400, 300], "AAB", [899, 699]) == "ABA"
}

test "more tubes come before lower ones" { expect placed([500, 400, 300], "A--", [700]) == "-AA" }

test "of as many tubes, the lowest are planned" {
  expect placed([500, 400, 300], "-AA", [800]) == "A-A"
  expect placed([500, 400, 300], "---", [900]) == "AA-"
}

test "the tubes that are planned stay where they were while another needs pipe" {
  expect placed([500, 400, 300], "BA-", [500, 500]) == "BA-"
}

test "with no pipe left, nothing is planned" {
  expect placed([500, 0, 300], "A-B", [0, 0]) == "---"
}

// A slow model of README.md's rule: as many tubes as can be cut, and of those the lowest. It tries
// every piece, or none, for every tube, and gives the positions of the best set.
fn model_planned(needs: [Size], stock: [Size]) -> List<Int> {
  var best = List<Int>()
  for choice in 0..(stock.size + 1).pow(needs.size) {
    var left = stock.map(whole => Int(whole)), planned = List<Int>()
    for i, need in needs {
      piece = choice / (stock.size + 1).pow(i) % (stock.size + 1)
      if need == 0 or piece == stock.size { continue }
      left[piece] -= need
      planned.push(i)
    }

    is_better = planned.size > best.size or (planned.size == best.size and planned < best)
    if is_better and left.all(it => it >= 0) { best = planned }
  }

  best
}

test "it plans the tubes that trying every choice of pieces does, wherever they were" {
  var rng = random.new(1), left_out = Set<Int>()
  for _ in 0..500 {
    stock = List.filled_by(1 + rng.below(3), _ => Size(rng.below(40)))
    needs =
      List.filled_by(6, i => Size(if rng.below(5) == 0 { 0 } else { 20 - 3 * i + rng.below(3) }))
    before = needs.map(need => Cut {
      length: if rng.below(3) == 0 { 0 } else { need },
      piece: rng.below(stock.size),
    })

    var planned = List<Int>()
    for i, cut in place(needs, before, stock) {
      if cut.length > 0 { planned.push(i) }
    }

    expect planned == model_planned(needs, stock)
    left_out.add(needs.count(need => need > 0) - planned.size)
  }

  expect left_out.size == 7
}
