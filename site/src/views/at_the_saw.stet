// Starts a job, and follows it from the first cut to a tuned set.
import icons { Icon }
import widgets/dialog
import widgets/toasts
import ../bench
import ../damage
import ../rules/job { Entry, Job }
import ../rules/pitch { name_of }
import ../rules/progress { Progress }
import ./pipe_form
import ./tube_card { TubeCard }
import ./verdict { JobVerdict }
import ./wary_button { WaryButton }
import ./words { mm, piece_name }

pub view AtTheSaw(work: Progress) {
  <section id="job" class.screen-only={not bench.is_cutting} tabindex="-1">
    <h2>"At the saw"</h2>
    if bench.chosen.job is some(job) {
      <JobVerdict work={work}/>
      <Tools work={work} job={job}/>
      <ol>
        for i, tube in work.tubes key tube.note {
          <TubeCard work={work} number={i + 1} tube={tube}/>
        }
      </ol>
    } else {
      <p class="muted">
        "Tell the page what you saw and how it rings, and it will say what to trim. "
        "The dials are locked meanwhile, so the notes stay put."
      </p>
      <div class="row">
        <WaryButton
          class="primary"
          message_id="not-started"
          reasons_to_refuse={reasons_not_to_start()}
          on.press={bench.start_cutting()}
        >
          "Start cutting"
        </WaryButton>
      </div>
    }
  </section>
}

fn reasons_not_to_start() -> List<Text> {
  var reasons = List<Text>()
  if damage.design_notice.shown is not none {
    reasons.push(
      "No job was started, since these are the sample's figures. "
        + "Enter your own, or dismiss the notice at the top of the page."
    )
  }

  if pipe_form.has_unentered_piece {
    reasons.push("No job was started. Under Your pipe, enter or clear the length in Another.")
  }

  reasons
}

view Tools(work: Progress, job: Job) {
  var is_leaving = false

  fn leave(with_tubes: Bool) {
    @is_leaving = false
    if not bench.back_to_dials(with_tubes) {
      said = "Nothing was changed, since there's no room to keep this job."
      toasts.show(said, kind: :error, duration: 8s)
    }
  }

  <div class="row screen-only">
    <button disabled={job.entries.is_empty()} on.click={bench.undo()}>
      <Icon name={icons.undo_2}/>"Undo"
    </button>
    <button on.click={if work.has_cuts() { @is_leaving = true } else { leave(false) }}>
      "Back to the dials"
    </button>
    if job.entries.last() is some(last) {
      <small id="last-entry" class="muted" role="status">"Last entry: {describe(last)}."</small>
    }
  </div>
  if @is_leaving {
    <LeaveDialog work={work} on.leave={leave(value)} on.close={@is_leaving = false}/>
  }
}

view LeaveDialog(work: Progress, on.leave: Bool, on.close) {
  var with_tubes = false
  live stock = work.leftovers(@with_tubes).map(length => mm(length))

  <dialog.Dialog aria-label="Go back to the dials?" on.close={on.close()}>
    <form on.submit={on.leave(@with_tubes)}>
      <h2>"Go back to the dials?"</h2>
      <p>"This job goes to Set aside, and a new set grows from the pipe that's left."</p>
      if work.tubes.any(tube => tube.is_sawn()) {
        <label><input type="checkbox" checked={edit @with_tubes}/>"Use the sawn tubes too"</label>
      }
      <p id="leftovers" class="muted">
        if @stock.is_empty() { "You'll have no pipe." } else { "You'll have {@stock.join(", ")}." }
      </p>
      <footer>
        <button type="button" on.click={on.close()}>"Keep cutting"</button>
        <button class="primary">"Set the job aside"</button>
      </footer>
    </form>
  </dialog.Dialog>
}

fn describe(entry: Entry) -> Text {
  match entry {
    :sawn(note, piece, length) => "{name_of(note)} sawn from {piece_name(piece)} at {mm(length)}"
    :measured(note, hertz) => "{name_of(note)} measured at {hertz} Hz"
    :trimmed(note, length) => "{name_of(note)} trimmed to {mm(length)}"
    :scrapped(note) => "{name_of(note)} scrapped"
    :added(length) => "a piece of {mm(length)} added"
    :sized_from(note) => "the rest sized from {name_of(note)}"
  }
}
