// Says whether the set fits as it's dialed, what was changed if not, and what would mend that.
import ../bench
import ../rules/design { most_pieces }
import ../rules/pitch { name_of }
import ../rules/plan { Plan, Wish }
import ../rules/shortfall { missing_piece }
import ./words { mm }

pub view Verdict() {
  live is_as_dialed =
    bench.grown?.root == bench.wish.root and bench.grown?.tubes.size == bench.wish.count

  <div class="verdict" class.changed={not @is_as_dialed}>
    <p id="verdict" role="status">
      if bench.grown is some(grown) {
        {describe(grown, bench.wish)}
      } else {
        "Not even three tubes can be cut from this pipe. Check its lengths and the test piece."
      }
    </p>
    if not @is_as_dialed { <Remedy/> }
  </div>
}

view Remedy() {
  length = missing_piece(bench.pipe, bench.wish) else return

  <p class="muted">
    <span id="remedy">"One more piece of {mm(length)} would give the set that you dialed."</span>
    if bench.chosen.stock.size < most_pieces {
      " "
      <button class="link" on.click={bench.add_piece(length)}>"Add it"</button>
    }
  </p>
}

fn describe(grown: Plan, wish: Wish) -> Text {
  rise = grown.root - wish.root
  move = "up {rise.with_noun("semitone", "semitones")}, from {name_of(wish.root)} to {name_of(grown.root)}"
  dropped = wish.count - grown.tubes.size
  loss = "{wish.count} tubes won't fit even at the top of the range, so {dropped.with_noun("note is", "notes are")} dropped."

  match (rise, dropped) {
    (0, 0) => "All {wish.count} tubes fit your pipe, just as you dialed them."
    (_, 0) => "Moved {move}, so that all {wish.count} tubes fit your pipe."
    (0, _) => loss
    else => "{loss} The rest are moved {move}."
  }
}
