// Starts a job, and follows it from the first cut to a tuned set.
import icons { Icon }
import ../bench
import ../rules/job { Entry, Job }
import ../rules/pitch { name_of }
import ../rules/progress { Progress }
import ./tube_card { TubeCard }
import ./verdict { JobVerdict }
import ./words { mm, piece_name }

pub view AtTheSaw(work: Progress) {
  <section id="job" class.screen-only={not bench.is_cutting} tabindex="-1">
    <h2>"At the saw"</h2>
    if bench.chosen.job is some(job) {
      <JobVerdict work={work}/>
      <Tools job={job}/>
      <ol>
        for i, tube in work.tubes key tube.note {
          <TubeCard work={work} number={i + 1} tube={tube}/>
        }
      </ol>
    } else {
      <p class="muted">
        "Tell the page what you saw and how it rings, and it will say what to trim. "
        "The dials are locked meanwhile, so the notes stay put."
      </p>
      <div class="row">
        <button class="primary" on.click={bench.start_cutting()}>"Start cutting"</button>
      </div>
    }
  </section>
}

view Tools(job: Job) {
  // There's no redo, so the second half of a double click mustn't take another entry.
  fn undo(event: PointerEvent) {
    if event.click_count <= 1 { bench.undo() }
  }

  <div class="row screen-only">
    <button disabled={job.entries.is_empty()} on.click={undo(event)}>
      <Icon name={icons.undo_2}/>"Undo"
    </button>
    if job.entries.last() is some(last) {
      <small id="last-entry" class="muted" role="status">"Last entry: {describe(last)}."</small>
    }
  </div>
}

fn describe(entry: Entry) -> Text {
  match entry {
    :sawn(note, piece, length) => "{name_of(note)} sawn from {piece_name(piece)} at {mm(length)}"
    :measured(note, hertz) => "{name_of(note)} measured at {hertz} Hz"
    :trimmed(note, length) => "{name_of(note)} trimmed to {mm(length)}"
    :scrapped(note) => "{name_of(note)} scrapped"
    :added(length) => "a piece of {mm(length)} added"
  }
}
