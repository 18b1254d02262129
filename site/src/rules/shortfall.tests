import ./design { ChimeSize, Design }

type Scrap = Int where 100 <= it <= 1500

fn is_as_dialed(chosen: Design, extra: Size) -> Bool {
  var pipe = chosen.pipe()
  pipe.stock.push(extra)
  grown = plan.grow(pipe, chosen.wish()) else return false
  grown.root == chosen.wish().root and grown.tubes.size == chosen.count
}

test "the missing piece is enough, and a millimeter less isn't" (
  scraps: [Scrap; 3],
  size: ChimeSize,
  count: music.TubeCount,
) {
  chosen = Design { stock: scraps.map(length => PieceLength(length)), size, count }
  if is_as_dialed(chosen, 0) { return }
  length = missing_piece(chosen.pipe(), chosen.wish()) else panic("12 meters is enough")
  expect is_as_dialed(chosen, length) and not is_as_dialed(chosen, length - 1)
}
