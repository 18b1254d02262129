// Draws each piece of stock to scale, with the tubes that are cut from it.
import ../bench
import ../rules/hanging { Hanging }
import ../rules/pitch
import ../rules/progress { Progress }
import ./tube_table { TubeTable }
import ./words { mm }

pub view CuttingPlan(work: Progress, chime: Hanging) {
  <section id="cutting">
    <h2>"Cutting plan"</h2>
    <ol>
      for at in 0..work.pieces.size { <Piece work={work} at={at}/> }
    </ol>
    <TubeTable chime={chime} work={work}/>
    <p class="muted">
      "Measure each tube from the last cut, and saw on the far side of the line. The hole is "
      "measured from the tube's top, and the cord from the disc's underside to the hole. "
      "Tuning is in cents, of which a semitone has 100."
      if bench.is_cutting {
        " A hole moves as its tube is trimmed, so tune before you drill."
      }
    </p>
  </section>
}

view Piece(work: Progress, at: Int) {
  piece = work.pieces.get(at) else return
  longest = work.pieces.map(it => it.whole).max() else return
  kerf = work.plan.pipe.kerf
  planned = work.tubes.filter(tube => tube.stage == :planned(at))
  to_saw = sum_of(planned.map(tube => work.saw_length(tube)), kerf)

  <li>
    <p class="sums">
      <b>"{words.piece_name(at)} · {mm(piece.whole)}"</b>
      if not piece.cuts.is_empty() {
        <span>
          "Sawn: {sum_of(piece.cuts.map(cut => cut.length), kerf)}, {mm(piece.left)} left"
        </span>
      }
      if planned.is_empty() {
        if piece.cuts.is_empty() { <span>"not needed"</span> }
      } else if bench.is_cutting {
        <span>"To saw: {to_saw}, {mm(work.offcut(at))} to spare"</span>
      } else {
        <span>"{to_saw}, {mm(work.offcut(at))} left"</span>
      }
    </p>
    <div class="bar" aria-hidden="true" style.width="{percent(piece.whole, longest)}%">
      for i, cut in piece.cuts key i {
        <Cut note={cut.note} length={cut.length} kerf={kerf} whole={piece.whole} is_sawn={true}/>
      }
      for tube in planned key tube.note {
        <Cut note={tube.note} length={work.saw_length(tube)} kerf={kerf} whole={piece.whole}/>
      }
    </div>
  </li>
}

view Cut(note: Int, length: Int, kerf: Int, whole: Int, is_sawn: Bool = false) {
  name = pitch.name_of(note)

  <span class="cut" class.sawn={is_sawn} style.width="{percent(length, whole)}%">
    <span class="name" class.sharp={name.contains("♯")}>{name}</span>
  </span>
  <span class="kerf" style.width="{percent(kerf, whole)}%"></span>
}

fn sum_of(lengths: [Int], kerf: Int) -> Text {
  "{lengths.map(length => length.with_commas()).join(" + ")} + {kerf * lengths.size} to the saw"
}

fn percent(part: Int, whole: Int) -> F64 { (100.0 * F64(part) / F64(whole)).round_to(2) }
