// One tube of a job: how it stands, what to do with it next, and the entries that it can take.
import icons { Icon }
import ../garden
import ../rules/advice { Advice }
import ../rules/pitch { name_of }
import ../rules/progress { Progress }
import ../rules/tube { Tube }
import ./entry_forms { EntryForms }
import ./words { mm, piece_name }

pub view TubeCard(work: Progress, number: Int, tube: Tube) {
  live name = name_of(tube.note)
  live tuning = words.cents(pitch.cents_above(tube.pitch, tube.note))
  live advised = advice.for_tube(work, tube)

  <li id="tube-{number}" class="card" tabindex="-1">
    <div class="row">
      <h3>"{number} · {@name}"</h3>
      <Badge tube={tube}/>
      // double_press.stet lets both halves of a double press through, since each is a strike.
      <button
        class="ghost icon end screen-only"
        aria-label="Hear {@name}"
        data-rings-every-press=""
        on.click={garden.tap(number)}
      >
        <Icon name={icons.volume_2}/>
      </button>
    </div>
    <p class="state">"{state_of(tube)} It rings at {words.hertz(tube.pitch)}, {@tuning}."</p>
    <p class="advice" role="status">{in_words(@advised)}</p>
    <EntryForms work={work} tube={tube} advised={@advised}/>
  </li>
}

view Badge(tube: Tube) {
  match tube.stage {
    :planned(_) => <span class="badge">"To saw"</span>
    :needs_pipe => <span class="badge warning">"Needs pipe"</span>
    :sawn(_) => <span class="badge success">"Sawn"</span>
  }
}

fn state_of(tube: Tube) -> Text {
  :sawn(piece) = tube.stage else return "It will be {mm(tube.length)}."
  measured = match tube.basis {
    :own(reading) => ", and measured {reading.hertz} Hz at {mm(reading.length)}"
    :test_piece | :sizing(_) => ""
  }

  "It's {mm(tube.length)}, from {piece_name(piece)}{measured}."
}

fn in_words(advised: Advice) -> Text {
  step = advised.step.map(it => match it {
    :saw(piece, length) => "Saw {mm(length)} from {piece_name(piece)}."
    :find_pipe(length) => "Find more pipe, and saw {mm(length)}."
    :measure_first =>
      "It was sawn before the rest were sized. Measure its pitch before you trim it."
    :trim_to(length) => "Trim it to {mm(length)}."
  })

  finding = advised.finding.map(it => match it {
    :right => "It's right."
    :short_by(lacking) => "It's {mm(lacking)} too short."
    :stays_flat => "Its note needs a tube too short to hang, so it will ring flat."
  })

  [step, finding].filter_map(sentence => sentence).join(" ")
}
