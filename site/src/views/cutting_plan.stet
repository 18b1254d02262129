// Draws each piece of stock to scale, with the tubes that are cut from it.
import ../rules/hanging { Hanging, HungTube }
import ../rules/pitch
import ../rules/plan { Pipe, Plan }
import ./tube_table { TubeTable }
import ./words { mm }

pub view CuttingPlan(cuts: Plan, chime: Hanging) {
  <section id="cutting">
    <h2>"Cutting plan"</h2>
    <ol>
      for piece in 0..cuts.pipe.stock.size {
        <Piece
          cuts={cuts}
          piece={piece}
          tubes={chime.tubes.filter(hung => hung.tube.piece == piece)}
        />
      }
    </ol>
    <TubeTable chime={chime} allowance={cuts.pipe.allowance}/>
    <p class="muted">
      "Measure each tube from the last cut, and saw on the far side of the line. The hole is "
      "measured from the tube's top, and the cord from the disc's underside to the hole. "
      "Tuning is in cents, of which a semitone has 100."
    </p>
  </section>
}

view Piece(cuts: Plan, piece: Int, tubes: List<HungTube>) {
  whole = cuts.pipe.stock.get(piece) else return
  longest = cuts.pipe.stock.max() else return

  <li>
    <p class="sums">
      <b>"{words.piece_name(piece)} · {mm(whole)}"</b>
      <span>{sum_for(tubes, cuts.pipe, cuts.offcut(piece))}</span>
    </p>
    <div class="bar" aria-hidden="true" style.width="{percent(whole, longest)}%">
      for hung in tubes {
        name = pitch.name_of(hung.tube.note)
        <span class="cut" style.width="{percent(hung.tube.length + cuts.pipe.allowance, whole)}%">
          <span class="name" class.sharp={name.contains("♯")}>{name}</span>
        </span>
        <span class="kerf" style.width="{percent(cuts.pipe.kerf, whole)}%"></span>
      }
    </div>
  </li>
}

fn sum_for(tubes: [HungTube], pipe: Pipe, offcut: Int) -> Text {
  if tubes.is_empty() { return "not needed" }
  lengths = tubes.map(hung => (hung.tube.length + pipe.allowance).with_commas()).join(" + ")
  "{lengths} + {pipe.kerf * tubes.size} to the saw, {mm(offcut)} left"
}

fn percent(part: Int, whole: Int) -> F64 { (100.0 * F64(part) / F64(whole)).round_to(2) }
