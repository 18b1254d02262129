// Draws each piece of stock to scale, with the tubes that are cut from it.
import ../rules/hanging { Hanging }
import ../rules/pitch
import ../rules/progress { Progress }
import ./tube_table { TubeTable }
import ./words { mm }

pub view CuttingPlan(work: Progress, chime: Hanging) {
  <section id="cutting">
    <h2>"Cutting plan"</h2>
    <ol>
      for at in 0..work.pieces.size { <Piece work={work} at={at}/> }
    </ol>
    <TubeTable chime={chime} work={work}/>
    <p class="muted">
      "Measure each tube from the last cut, and saw on the far side of the line. The hole is "
      "measured from the tube's top, and the cord from the disc's underside to the hole. "
      "Tuning is in cents, of which a semitone has 100."
    </p>
  </section>
}

view Piece(work: Progress, at: Int) {
  piece = work.pieces.get(at) else return
  longest = work.pieces.map(it => it.whole).max() else return
  kerf = work.plan.pipe.kerf
  planned = work.tubes.filter(tube => tube.stage == :planned(at))

  <li>
    <p class="sums">
      <b>"{words.piece_name(at)} · {mm(piece.whole)}"</b>
      <span>{sum_for(planned.map(tube => work.saw_length(tube)), kerf, work.offcut(at))}</span>
    </p>
    <div class="bar" aria-hidden="true" style.width="{percent(piece.whole, longest)}%">
      for tube in planned key tube.note {
        name = pitch.name_of(tube.note)
        <span class="cut" style.width="{percent(work.saw_length(tube), piece.whole)}%">
          <span class="name" class.sharp={name.contains("♯")}>{name}</span>
        </span>
        <span class="kerf" style.width="{percent(kerf, piece.whole)}%"></span>
      }
    </div>
  </li>
}

fn sum_for(lengths: [Int], kerf: Int, left: Int) -> Text {
  if lengths.is_empty() { return "not needed" }
  cuts = lengths.map(length => length.with_commas()).join(" + ")
  "{cuts} + {kerf * lengths.size} to the saw, {mm(left)} left"
}

fn percent(part: Int, whole: Int) -> F64 { (100.0 * F64(part) / F64(whole)).round_to(2) }
