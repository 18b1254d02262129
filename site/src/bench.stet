// The design that's on the workbench, which is kept in the browser, and the chime that it gives.
import json
import storage
import ./rules/design { Design, PieceLength }
import ./rules/hanging { hang }
import ./rules/job { Entry }
import ./rules/saving

live saved = storage.slot("design", Design {}, from_text: saving.read_design)
live shelf = storage.slot("shelf", List<Design>(), from_text: saving.read_shelf)

// The sample is standing in for what she saved. A slot that can't be read may have something else:
// what it read earlier, or a change that there was no room to save.
pub live is_design_unreadable = @saved.is_unreadable and @chosen == Design {}

var is_design_notice_dismissed = false
pub live has_design_notice = @is_design_unreadable and not @is_design_notice_dismissed

pub fn dismiss_design_notice() { @is_design_notice_dismissed = true }

// She's told afresh if the sample has to stand in again.
task renew_design_notice {
  run while not @is_design_unreadable

  @is_design_notice_dismissed = false
}

// The designs that made way for another, oldest first.
pub live set_aside = @shelf.value

// The last damaged list that this visit has found. It's kept here, since a save mends the list.
pub var damaged_shelf: Text? = none

task check_first_shelf { check_shelf() }
live other_tabs = storage.watch("shelf", on.outside_change: check_shelf())

fn check_shelf() {
  text = Storage.get(:local, "shelf") else return

  // Reading a list replays all of its jobs, which is needless if it's the one that's shown.
  if text != json.encode(@set_aside) and saving.shelf_loss(text) is not none {
    @damaged_shelf = text
  }
}

fn change_shelf(make_change: pure fn(edit List<Design>)) {
  check_shelf()
  @shelf.change(make_change)
}

pub live chosen = @saved.value
pub live pipe = @chosen.pipe()
pub live wish = @chosen.wish()
pub live work = @chosen.progress()
pub live grown = @work?.plan
pub live chime = @work.map(it => hang(it, @chosen.diameter))
pub live is_cutting = @chosen.job is not none

// The pieces as they were listed, which includes any that a job has added.
pub live stock: List<Int> = if @work is some(work) {
  work.pieces.map(piece => Int(piece.whole))
} else {
  @chosen.stock.map(whole => Int(whole))
}

// The lock is kept here as well as on the page, since another tab may have just started cutting.
pub fn change(make_change: pure fn(edit Design)) {
  @saved.change(it => {
    var changed = copy it
    make_change(edit changed)
    it.adjust(changed)
  })
}

// Sets her design aside, unless it's only the sample, and puts this one on the bench. Neither
// leaves one slot until it's saved in the other, so this returns false if hers couldn't be.
pub fn switch_to(arriving: Design) -> Bool {
  leaving = copy @chosen
  if leaving != arriving and leaving != Design {} {
    change_shelf(it => if not it.has(leaving) { it.push(leaving) })
    if @shelf.has_failed {
      discard(leaving)
      return false
    }
  }

  @saved.set(arriving)
  if @set_aside.has(arriving) and not @saved.has_failed { discard(arriving) }
  true
}

pub fn discard(unwanted: Design) { change_shelf(it => it.retain(other => other != unwanted)) }

pub fn add_piece(length: PieceLength) { @saved.change(it => it.add_piece(length)) }

// Another tab may have just removed the piece that these are about.
pub fn resize_piece(piece: Int, length: PieceLength) {
  change(it => if piece < it.stock.size { it.stock[piece] = length })
}

pub fn remove_piece(piece: Int) {
  change(it => if piece < it.stock.size { _ = it.stock.remove(piece) })
}

pub fn start_cutting() { @saved.change(it => it.start_cutting()) }

// Fails with a Refusal.
pub fn record(entry: Entry) { @saved.change(it => it.enter(entry)) }

pub fn undo() { @saved.change(it => it.undo()) }

// Returns false, and changes nothing, if there's no room to keep a job that has cuts.
pub fn back_to_dials(with_tubes: Bool) -> Bool {
  @saved.read_again()
  unlocked = @chosen.after_job(with_tubes)
  if @work?.has_cuts() else false { return switch_to(unlocked) }
  @saved.set(unlocked)
  true
}
