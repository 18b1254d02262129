// The design that's on the workbench, which is kept in the browser, and the chime that it gives.
import storage
import ./rules/design { Design, PieceLength }
import ./rules/hanging { hang }
import ./rules/job { Entry }
import ./rules/saving
import ./shelf

live saved = storage.slot("design", Design {}, from_text: saving.read_design)

// The sample is standing in for what she saved. A slot that can't be read may have something else:
// what it read earlier, or a change that there was no room to save.
pub live is_design_unreadable = @saved.is_unreadable and @chosen == Design {}

pub live chosen = @saved.value
pub live pipe = @chosen.pipe()
pub live wish = @chosen.wish()
pub live work = @chosen.progress()
pub live grown = @work?.plan
pub live chime = @work.map(it => hang(it, @chosen.diameter))
pub live is_cutting = @chosen.job is not none

// The pieces as they were listed, which includes any that a job has added.
pub live stock: List<Int> = if @work is some(work) {
  work.pieces.map(piece => Int(piece.whole))
} else {
  @chosen.stock.map(whole => Int(whole))
}

// The lock is kept here as well as on the page, since another tab may have just started cutting.
pub fn change(make_change: pure fn(edit Design)) {
  @saved.change(it => {
    var changed = copy it
    make_change(edit changed)
    it.adjust(changed)
  })
}

// Sets her design aside, unless it's only the sample, and puts this one on the bench. Neither
// leaves one slot until it's saved in the other, so this returns false if hers couldn't be.
pub fn switch_to(arriving: Design) -> Bool {
  leaving = copy @chosen
  if leaving != arriving and leaving != Design {} and not shelf.keep(leaving) { return false }

  @saved.set(arriving)
  if shelf.designs.has(arriving) and not @saved.has_failed { shelf.discard(arriving) }
  true
}

pub fn add_piece(length: PieceLength) { @saved.change(it => it.add_piece(length)) }

// Another tab may have just removed the piece that these are about.
pub fn resize_piece(piece: Int, length: PieceLength) {
  change(it => if piece < it.stock.size { it.stock[piece] = length })
}

pub fn remove_piece(piece: Int) {
  change(it => if piece < it.stock.size { _ = it.stock.remove(piece) })
}

pub fn start_cutting() { @saved.change(it => it.start_cutting()) }

// Fails with a Refusal.
pub fn record(entry: Entry) { @saved.change(it => it.enter(entry)) }

pub fn undo() { @saved.change(it => it.undo()) }

// Returns false, and changes nothing, if there's no room to keep a job that has cuts.
pub fn back_to_dials(with_tubes: Bool) -> Bool {
  @saved.read_again()
  unlocked = @chosen.after_job(with_tubes)
  if @work?.has_cuts() else false { return switch_to(unlocked) }
  @saved.set(unlocked)
  true
}
