// What she has entered at the saw. Only this is saved, and all else about a job is worked out from
// it, so Undo just drops the last entry, and a job is possible if none of its entries is refused.
import json { Json }
import ./design { PieceLength }
import ./pitch { Hundredths, Note }
import ./plan { Plan }
import ./progress { Progress }

pub type Entry =
  | sawn(note: Note, piece: Int, length: Int)
  | measured(note: Note, hertz: Hundredths)
  | trimmed(note: Note, length: Int)
  | scrapped(note: Note)
  | added(length: PieceLength)
  | sized_from(note: Note)

// The notes are kept so that a job is never taken for another chime's.
pub data Job { notes: List<Note>, entries: List<Entry> }

pub Entry is Json
pub Job is Json

pub fn Job.new(grown: Plan) -> Job {
  Job { notes: grown.tubes.map(tube => tube.note), entries: [] }
}

// This is none if the job is impossible.
pub fn Job.replay(self, grown: Plan) -> Progress? {
  claim if result is some(work) {
    work.plan == grown and work.tubes.map(tube => tube.note) == @notes
  }

  if grown.tubes.map(tube => tube.note) != @notes { return none }
  var work = Progress(grown)
  for entry in @entries {
    entry.apply(edit work) catch _ { return none }
  }

  work
}

// Sizing the rest from a tube doesn't change even that tube.
spec fn Entry.is_about(self, tube: Note) -> Bool {
  match self {
    :sawn(note, _, _) | :measured(note, _) | :trimmed(note, _) | :scrapped(note) => note == tube
    :added(_) | :sized_from(_) => false
  }
}

pub fn Entry.apply(self, edit work: Progress) {
  claim work.plan == old work.plan
  claim if fails { work == old work }

  // A sawn tube changes only by an entry about its own note.
  claim every i, tube in old work.tubes {
    if tube.is_sawn() and not @is_about(tube.note) { work.tubes[i] == tube }
  }

  // Nothing is resized unless she asks. Any other entry changes no tube but its own, except to
  // give it another place.
  claim if self is not :sized_from(_) {
    work.sizing == old work.sizing and every i, tube in old work.tubes {
      if not @is_about(tube.note) {
        work.tubes[i].length == tube.length and work.tubes[i].pitch == tube.pitch
      }
    }
  }

  // No piece is forgotten, or gets back pipe that it has lost.
  claim work.pieces.size >= old work.pieces.size
  claim every i, piece in old work.pieces {
    work.pieces[i].whole == piece.whole and work.pieces[i].left <= piece.left
  }

  match self {
    :sawn(note, piece, length) => work.saw(note, piece, length)
    :measured(note, hertz) => work.measure(note, hertz)
    :trimmed(note, length) => work.trim(note, length)
    :scrapped(note) => work.scrap(note)
    :added(length) => work.add_piece(length)
    :sized_from(note) => work.size_from(note)
  }
}
