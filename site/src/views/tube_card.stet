// One tube of a job: how it stands, what to do with it next, and the entries that it can take.
import icons { Icon }
import widgets/toasts
import ../bench
import ../garden
import ../rules/advice { Advice }
import ../rules/numerals
import ../rules/job { Entry, Job }
import ../rules/pitch { Note, name_of }
import ../rules/plan { shortest_tube }
import ../rules/progress { Progress, Refusal }
import ../rules/tube { Tube }
import ./number_field { NumberField }
import ./wary_button { WaryButton }
import ./words { mm, piece_name }

const whole_millimeters = "A length is in whole millimeters."

// Why an entry wasn't used. It may be true only of the job as it then stood.
data Objection { reason: Text, job: Job? }

pub view TubeCard(work: Progress, number: Int, tube: Tube) {
  live name = name_of(tube.note)
  live tuning = words.cents(pitch.cents_above(tube.pitch, tube.note))
  live advised = advice.for_tube(work, tube)

  // This is kept here, since another tab's entry may replace the form that was refused.
  var refusal: Objection? = none

  <li id="tube-{number}" class="card" tabindex="-1">
    <div class="row">
      <h3>"{number} · {@name}"</h3>
      <Badge tube={tube}/>
      <button
        class="ghost icon end screen-only"
        aria-label="Hear {@name}"
        data-rings=""
        on.click={garden.tap(number)}
      >
        <Icon name={icons.volume_2}/>
      </button>
    </div>
    <p class="state">"{state_of(tube)} It rings at {words.hertz(tube.pitch)}, {@tuning}."</p>
    <p class="advice" role="status">{in_words(@advised)}</p>
    <div class="entries screen-only">
      if tube.is_sawn() {
        <TuningForms note={tube.note} is_measured={tube.is_measured()} refusal={edit @refusal}/>
      } else {
        // The form starts over when this tube's advice changes, or a piece comes or goes.
        <SawForm
          key={(@advised, work.pieces.size)}
          work={work}
          tube={tube}
          refusal={edit @refusal}
        />
      }
      // This is beside the fields, since a phone's keyboard would cover a toast.
      if @refusal is some(refusal) and refusal.job == bench.chosen.job {
        <p class="danger" role="alert">{words.refusal(refusal.reason)}</p>
      }
      if tube.is_sawn() {
        <button
          class="ghost scrap"
          aria-label="Scrap {@name}"
          on.click={@refusal = scrap(tube.note)}
        >
          <Icon name={icons.trash}/>"Scrap"
        </button>
      }
    </div>
  </li>
}

view Badge(tube: Tube) {
  match tube.stage {
    :planned(_) => <span class="badge">"To saw"</span>
    :needs_pipe => <span class="badge warning">"Needs pipe"</span>
    :sawn(_) => <span class="badge success">"Sawn"</span>
  }
}

fn state_of(tube: Tube) -> Text {
  :sawn(piece) = tube.stage else return "It will be {mm(tube.length)}."
  measured = match tube.basis {
    :own(reading) => ", and measured {reading.hertz} Hz at {mm(reading.length)}"
    :test_piece | :sizing(_) => ""
  }

  "It's {mm(tube.length)}, from {piece_name(piece)}{measured}."
}

fn in_words(advised: Advice) -> Text {
  step = advised.step.map(it => match it {
    :saw(piece, length) => "Saw {mm(length)} from {piece_name(piece)}."
    :find_pipe(length) => "Find more pipe, and saw {mm(length)}."
    :measure_first =>
      "It was sawn before the rest were sized. Measure its pitch before you trim it."
    :trim_to(length) => "Trim it to {mm(length)}."
  })

  finding = advised.finding.map(it => match it {
    :right => "It's right."
    :short_by(lacking) => "It's {mm(lacking)} too short."
    :stays_flat => "Its note needs a tube too short to hang, so it will ring flat."
  })

  [step, finding].filter_map(sentence => sentence).join(" ")
}

view SawForm(work: Progress, tube: Tube, edit refusal: Objection?) {
  live name = name_of(tube.note)
  var piece = likeliest_piece(work, tube)
  var typed = "{work.saw_length(tube)}"

  fn mark_sawn() {
    @refusal = if numerals.whole(@typed) is some(length) {
      make(:sawn(tube.note, @piece, length))
    } else {
      object(whole_millimeters)
    }
  }

  <form on.submit={mark_sawn()}>
    <label class="whole">
      "From piece"
      <select aria-label="Piece for {@name}" value={edit @piece}>
        for at, offered in work.pieces key at {
          <option value={at}>"{piece_name(at)} · {mm(offered.left)} left"</option>
        }
      </select>
    </label>
    <NumberField
      label="Sawn length"
      unit="mm"
      aria-label="Sawn length of {@name}"
      value={edit @typed}
    />
    <button aria-label="Mark sawn: {@name}">"Mark sawn"</button>
  </form>
}

// A tube that has no place starts with the piece that has most left.
fn likeliest_piece(work: Progress, tube: Tube) -> Int {
  if tube.stage is :planned(piece) { return piece }
  List.filled_by(work.pieces.size, at => Int(at)).min_by(at => -work.pieces[at].left)
    else panic("a job has pieces")
}

view TuningForms(note: Note, is_measured: Bool, edit refusal: Objection?) {
  live name = name_of(note)
  var hertz = ""
  var length = ""
  live obstacles: List<Text> = if @hertz.is_blank() {
    []
  } else {
    ["Nothing was resized. Enter or clear Measured pitch first."]
  }

  fn measure() {
    @refusal = if numerals.hundredths(@hertz) is some(measured) {
      make(:measured(note, measured))
    } else {
      object("A pitch is a number of hertz.")
    }

    if @refusal is none { @hertz = "" }
  }

  fn trim() {
    @refusal = if numerals.whole(@length) is some(trimmed) {
      make(:trimmed(note, trimmed))
    } else {
      object(whole_millimeters)
    }

    if @refusal is none { @length = "" }
  }

  <form on.submit={measure()}>
    <NumberField
      label="Measured pitch"
      unit="Hz"
      aria-label="Measured pitch of {@name}"
      value={edit @hertz}
    />
    <button aria-label="Enter pitch of {@name}">"Enter pitch"</button>
  </form>
  if is_measured {
    <WaryButton
      aria-label="Size the rest from this: {@name}"
      message_id="not-sized-{note}"
      obstacles={@obstacles}
      on.press={@refusal = make(:sized_from(note))}
    >
      "Size the rest from this"
    </WaryButton>
  }
  <form on.submit={trim()}>
    <NumberField
      label="Trimmed length"
      unit="mm"
      aria-label="Trimmed length of {@name}"
      value={edit @length}
    />
    <button aria-label="Enter trim of {@name}">"Enter trim"</button>
  </form>
}

// Says what became of the tube, unless it's refused.
fn scrap(note: Note) -> Objection? {
  count = bench.stock.size
  if make(:scrapped(note)) is some(objection) { return objection }
  if bench.stock.get(count) is some(length) {
    toasts.show(
      "{name_of(note)} is scrapped, and is now piece {piece_name(count)}, of {mm(length)}."
    )
  } else {
    said = "{name_of(note)} is scrapped and thrown away, since you already have 12 pieces."
    toasts.show(said, kind: :warning, duration: 8s)
  }

  none
}

fn make(made: Entry) -> Objection? {
  bench.record(made) catch refusal { return object(reason_for(refusal)) }
  none
}

fn object(reason: Str) -> Objection { Objection { reason, job: bench.chosen.job } }

fn reason_for(refusal: Refusal) -> Text {
  match refusal {
    :too_short => "A tube under {mm(shortest_tube)} is too short to hang."
    :more_than_piece(piece, left) =>
      "{piece_name(piece)} has {mm(left)} left, which can't give that and the saw loss."
    :more_than_tube(length) => "It's {mm(length)} now, and trimming can't make it longer."
    :far_off(predicted) =>
      "It's over half an octave from the {words.hertz(predicted)} that the test piece predicts, "
        + "so the tuner probably caught an overtone."
    :no_room | :out_of_date => "The job has changed in another tab."
  }
}
