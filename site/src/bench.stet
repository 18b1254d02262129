// The design that's on the workbench, which is kept in the browser, and the chime that it gives.
import storage
import ./rules/design { Design, PieceLength, most_pieces }
import ./rules/hanging { hang }

live saved = storage.slot("design", Design {})

pub live chosen = @saved.value
pub live pipe = @chosen.pipe()
pub live wish = @chosen.wish()
pub live grown = @chosen.grow()
pub live chime = @grown.map(it => hang(it, @chosen.diameter))

pub fn change(make_change: pure fn(edit Design)) { @saved.change(make_change) }

pub fn add_piece(length: PieceLength) {
  change(it => if it.stock.size < most_pieces { it.stock.push(length) })
}

// Another tab may have just removed the piece that these are about.
pub fn resize_piece(piece: Int, length: PieceLength) {
  change(it => if piece < it.stock.size { it.stock[piece] = length })
}

pub fn remove_piece(piece: Int) {
  change(it => if piece < it.stock.size { _ = it.stock.remove(piece) })
}
