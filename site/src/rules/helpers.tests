import random
import ./design { Design }
import ./job { Entry }
import ./pitch { Hundredths }

// A job on the sample.
pub fn cutting(entries: [Entry]) -> Design {
  var chosen = Design {}
  chosen.start_cutting()
  for entry in entries { chosen.enter(entry) }
  chosen
}

// An entry that a person might make, or mistype.
pub fn likely_entry(chosen: Design, edit rng: random.Rng) -> Entry {
  work = chosen.progress() else panic("there's a plan")
  tube = work.tubes[rng.below(work.tubes.size)]
  length = tube.length * (60 + rng.below(60)) / 100
  if rng.below(10) == 0 { return :added(1 + rng.below(900)) }
  if rng.below(if tube.is_measured() { 2 } else { 20 }) == 0 { return :sized_from(tube.note) }
  if tube.is_sawn() == (rng.below(10) == 0) {
    return :sawn(tube.note, rng.below(work.pieces.size), length)
  }

  match rng.below(3) {
    0 => :measured(tube.note, Hundredths.units(tube.pitch * (60 + rng.below(90)) / 1000))
    1 => :trimmed(tube.note, length)
    else => :scrapped(tube.note)
  }
}

// A generated job is nearly always impossible, so this puts one of the same length in its place.
pub fn made_possible(drawn: Design) -> Design {
  tries = drawn.job?.entries.size else return drawn
  var chosen = Design { ..drawn, job: none }, rng = random.new(tries)
  chosen.start_cutting()
  if chosen.job is none { return chosen }
  for _ in 0..tries {
    chosen.enter(likely_entry(chosen, edit rng)) catch _ { continue }
  }

  chosen
}
