// The entries that one tube can take, and why the last of them was refused.
import icons { Icon }
import widgets/toasts
import ../bench
import ../rules/advice { Advice }
import ../rules/job { Entry, Job }
import ../rules/numerals
import ../rules/pitch { Note, name_of }
import ../rules/plan { shortest_tube }
import ../rules/progress { Progress, Refusal }
import ../rules/tube { Tube }
import ./number_field { NumberField }
import ./wary_button { WaryButton }
import ./words { mm, piece_name }

// Text that isn't a number in its unit is refused with the rule.
table Unit    | symbol: Str | rule: Str {
  millimeters | "mm"        | "A length is in whole millimeters."
  hertz       | "Hz"        | "A pitch is a number of hertz."
}

pub view EntryForms(work: Progress, tube: Tube, advised: Advice) {
  // This is kept here, since another tab's entry may replace the form that was refused.
  live recorder = entry_recorder()

  <div class="entries screen-only">
    if tube.is_sawn() {
      <TuningForms recorder={@recorder} note={tube.note} is_measured={tube.is_measured()}/>
    } else {
      // The form starts over when this tube's advice changes, or a piece comes or goes.
      <SawForm key={(advised, work.pieces.size)} recorder={@recorder} work={work} tube={tube}/>
    }
    // This is beside the fields, since a phone's keyboard would cover a toast.
    if @recorder.refusal is some(reason) {
      <p class="danger" role="alert">{words.refusal(reason)}</p>
    }
    if tube.is_sawn() { <ScrapButton recorder={@recorder} note={tube.note}/> }
  </div>
}

view SawForm(recorder: entry_recorder, work: Progress, tube: Tube) {
  live name = name_of(tube.note)
  var piece = likeliest_piece(work, tube)
  var length = "{work.saw_length(tube)}"

  <EntryForm
    recorder={recorder}
    label="Sawn length"
    name={@name}
    unit={:millimeters}
    typed={edit @length}
    parse={typed => Entry.sawn(tube.note, @piece, try numerals.whole(typed))}
    button="Mark sawn"
    button_label="Mark sawn: {@name}"
  >
    <label class="whole">
      "From piece"
      <select aria-label="Piece for {@name}" value={edit @piece}>
        for at, offered in work.pieces key at {
          <option value={at}>"{piece_name(at)} · {mm(offered.left)} left"</option>
        }
      </select>
    </label>
  </EntryForm>
}

// A tube that has no place starts with the piece that has most left.
fn likeliest_piece(work: Progress, tube: Tube) -> Int {
  if tube.stage is :planned(piece) { return piece }
  List.filled_by(work.pieces.size, at => Int(at)).min_by(at => -work.pieces[at].left)
    else panic("a job has pieces")
}

view TuningForms(recorder: entry_recorder, note: Note, is_measured: Bool) {
  live name = name_of(note)
  var hertz = ""
  var length = ""
  live reasons_not_to_size: List<Text> = if @hertz.is_blank() {
    []
  } else {
    ["Nothing was resized. Enter or clear Measured pitch first."]
  }

  <EntryForm
    recorder={recorder}
    label="Measured pitch"
    name={@name}
    unit={:hertz}
    typed={edit @hertz}
    parse={typed => Entry.measured(note, try numerals.hundredths(typed))}
    button="Enter pitch"
    button_label="Enter pitch of {@name}"
  />
  if is_measured {
    <WaryButton
      aria-label="Size the rest from this: {@name}"
      message_id="not-sized-{note}"
      reasons_to_refuse={@reasons_not_to_size}
      on.press={_ = recorder.record(:sized_from(note))}
    >
      "Size the rest from this"
    </WaryButton>
  }
  <EntryForm
    recorder={recorder}
    label="Trimmed length"
    name={@name}
    unit={:millimeters}
    typed={edit @length}
    parse={typed => Entry.trimmed(note, try numerals.whole(typed))}
    button="Enter trim"
    button_label="Enter trim of {@name}"
  />
}

// Records the entry that `parse` makes of what's typed. That stays in its field if it's refused.
view EntryForm(
  recorder: entry_recorder,
  label: Str,
  name: Str,
  unit: Unit,
  edit typed: Text,
  parse: fn(Str) -> Entry?,
  button: Str,
  button_label: Str,
  children: view(),
) {
  fn submit() {
    entry = parse(@typed) else return recorder.refuse(unit.rule)
    if recorder.record(entry) { @typed = "" }
  }

  <form on.submit={submit()}>
    children()
    <NumberField
      label={label}
      unit={unit.symbol}
      aria-label="{label} of {name}"
      value={edit @typed}
    />
    <button aria-label={button_label}>{button}</button>
  </form>
}

// It says what became of the tube.
view ScrapButton(recorder: entry_recorder, note: Note) {
  live name = name_of(note)

  fn scrap() {
    count = bench.stock.size
    if not recorder.record(:scrapped(note)) { return }
    if bench.stock.get(count) is some(length) {
      toasts.show("{@name} is scrapped, and is now piece {piece_name(count)}, of {mm(length)}.")
    } else {
      said = "{@name} is scrapped and thrown away, since you already have 12 pieces."
      toasts.show(said, kind: :warning, duration: 8s)
    }
  }

  <button class="ghost scrap" aria-label="Scrap {@name}" on.click={scrap()}>
    <Icon name={icons.trash}/>"Scrap"
  </button>
}

// Records one tube's entries, and remembers why the last was refused.
helper entry_recorder() {
  var last_reason: Text? = none
  var job_then: Job? = none

  // A reason may be true only of the job as it then stood.
  pub live refusal: Text? = if @job_then == bench.chosen.job { @last_reason } else { none }

  pub fn refuse(reason: Str) { (@last_reason, @job_then) = (Text(reason), bench.chosen.job) }

  // Returns false if the entry is refused.
  pub fn record(entry: Entry) -> Bool {
    bench.record(entry) catch refused {
      refuse(reason_for(refused))
      return false
    }

    @last_reason = none
    true
  }
}

fn reason_for(refusal: Refusal) -> Text {
  match refusal {
    :too_short => "A tube under {mm(shortest_tube)} is too short to hang."
    :more_than_piece(piece, left) =>
      "{piece_name(piece)} has {mm(left)} left, which can't give that and the saw loss."
    :more_than_tube(length) => "It's {mm(length)} now, and trimming can't make it longer."
    :far_off(predicted) =>
      "It's over half an octave from the {words.hertz(predicted)} that the test piece predicts, "
        + "so the tuner probably caught an overtone."
    :no_room | :out_of_date => "The job has changed in another tab."
  }
}
