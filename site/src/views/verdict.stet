// Says whether the set fits as it's dialed, what was changed if not, and what would mend that.
import ../bench
import ../rules/design { PieceLength, most_pieces }
import ../rules/music { fewest_tubes }
import ../rules/pitch { name_of }
import ../rules/plan { Plan, Wish, shortest_tube }
import ../rules/progress { Progress }
import ../rules/shortfall { is_too_small, missing_piece }
import ./words { mm }

pub view Verdict() {
  live is_as_dialed =
    bench.grown?.root == bench.wish.root and bench.grown?.tubes.size == bench.wish.count

  <div class="verdict" class.changed={not @is_as_dialed}>
    <p id="verdict" role="status">
      if bench.grown is some(grown) {
        {describe(grown, bench.wish)}
      } else if is_too_small(bench.pipe, bench.wish, fewest_tubes) {
        "No chime can be made at this size."
      } else {
        "Not even three tubes of this mood can be cut from your pipe. "
        "Try another mood, or check the lengths and the test piece."
      }
    </p>
    if is_too_small(bench.pipe, bench.wish, bench.wish.count) {
      <p class="muted">
        "The set that you dialed has a tube under {mm(shortest_tube)}, which is too short to hang. "
        "Check the test piece, or try a larger size."
      </p>
    } else if not @is_as_dialed {
      <Remedy/>
    }
  </div>
}

// This takes the verdict's place during a job, whose stock is no longer the one that was judged.
pub view Locked() {
  <div class="verdict">
    <p>
      "The notes are locked while you cut. "
      <button class="link" on.click={Window.focus("job")}>"Go to the saw"</button>
    </p>
  </div>
}

view Remedy() {
  length = missing_piece(bench.pipe, bench.wish) else return

  <Offer length={length} gain="the set that you dialed"/>
}

pub view JobVerdict(work: Progress) {
  live lacking =
    work.tubes.filter(tube => tube.stage == :needs_pipe).map(tube => name_of(tube.note))

  <div class="verdict" class.changed={not @lacking.is_empty()}>
    <p id="verdict" role="status">
      "{work.tubes.count(tube => tube.is_sawn())} of {work.tubes.size} tubes sawn."
      if not @lacking.is_empty() { " There's no pipe left for {@lacking.join(", ")}." }
    </p>
    if work.sizing is some(sizing) {
      <p id="sizing">
        "The rest are sized from {name_of(sizing.note)}, "
        "at {mm(sizing.reading.length)} and {sizing.reading.hertz} Hz."
      </p>
    }
    if not @lacking.is_empty() and work.missing_piece() is some(length) {
      <Offer length={length} gain="every tube a place"/>
    }
  </div>
}

view Offer(length: PieceLength, gain: Str) {
  <p class="muted">
    <span id="remedy">"One more piece of {mm(length)} would give {gain}."</span>
    if bench.stock.size < most_pieces {
      " "
      <button class="link screen-only" on.click={bench.add_piece(length)}>"Add it"</button>
    }
  </p>
}

fn describe(grown: Plan, wish: Wish) -> Text {
  rise = grown.root - wish.root
  move = "up {rise.with_noun("semitone", "semitones")}, from {name_of(wish.root)} to {name_of(grown.root)}"
  dropped = wish.count - grown.tubes.size
  trouble = if is_too_small(grown.pipe, wish, wish.count) {
    "can't be made at this size"
  } else {
    "won't fit even at the top of the range"
  }

  loss = "{wish.count} tubes {trouble}, so {dropped.with_noun("note is", "notes are")} dropped."

  match (rise, dropped) {
    (0, 0) => "All {wish.count} tubes fit your pipe, just as you dialed them."
    (_, 0) => "Moved {move}, so that all {wish.count} tubes fit your pipe."
    (0, _) => loss
    else => "{loss} The rest are moved {move}."
  }
}
