// Where a person describes the pipe that she has.
import icons { Icon }
import widgets/toasts
import ../bench
import ../garden
import ../rules/design { PieceLength, most_pieces }
import ../rules/numerals
import ../rules/hanging { Diameter }
import ../rules/pitch { TestHertz, TestLength }
import ../rules/plan { Allowance, Kerf }
import ../rules/tone { Metal }
import ./words

// What she has typed in Another. That field is only there while there's room for a piece.
var another = ""
live has_room = bench.stock.size < most_pieces
pub live has_unentered_piece = @has_room and not @another.is_blank()

pub view PipeForm() {
  <section class="screen-only">
    <h2>"Your pipe"</h2>
    <Stock/>
    <TestPieceFields/>
    <div class="fields">
      <label>
        "Metal"
        <select value={bench.chosen.metal} on.change={bench.change(it => it.metal = value)}>
          for metal in Metal.all { <option value={metal.name}>{metal.label}</option> }
        </select>
      </label>
      <Measure
        label="Outside diameter"
        shown="{bench.chosen.diameter}"
        can_lock={false}
        on.enter={set_diameter(value)}
      />
      <Measure label="Saw loss per cut" shown="{bench.chosen.kerf}" on.enter={set_kerf(value)}/>
      <Measure
        label="Cut long by"
        shown="{bench.chosen.allowance}"
        on.enter={set_allowance(value)}
      />
    </div>
  </section>
}

view Stock() {
  <div class="group">
    <h3>"Lengths on hand"</h3>
    <div class="fields" tabindex="-1">
      for piece, length in bench.stock key piece { <Piece piece={piece} length={length}/> }
      if @has_room { <AnotherPiece/> }
    </div>
    if bench.is_cutting {
      <p class="muted">"These are locked. The cutting plan has what's left of each."</p>
    }
    if bench.stock.size == most_pieces {
      <p class="muted">"That's as many as the page takes. If you have more, list the longest."</p>
    }
  </div>
}

view Piece(piece: Int, length: Int) {
  live name = words.piece_name(piece)

  <div class="input piece">
    <b aria-hidden="true">{@name}</b>
    <input
      aria-label="Length of piece {@name}"
      inputmode="numeric"
      value="{length}"
      disabled={bench.is_cutting}
      on.change={bench.resize_piece(piece, read_piece(value) else return)}
    />
    <span>"mm"</span>
    <button
      class="ghost icon small"
      aria-label="Remove piece {@name}"
      disabled={bench.is_cutting}
      on.click={bench.remove_piece(piece)}
    >
      <Icon name={icons.x}/>
    </button>
  </div>
}

view AnotherPiece() {
  fn add() {
    bench.add_piece(read_piece(@another) else return)
    @another = ""
  }

  <form on.submit={add()}>
    <div class="input another">
      <input
        aria-label="Length of another piece"
        placeholder="Another"
        inputmode="numeric"
        value={edit @another}
      />
      <span>"mm"</span>
      <button class="ghost icon small" aria-label="Add piece"><Icon name={icons.plus}/></button>
    </div>
  </form>
}

view TestPieceFields() {
  live heard = bench.pipe.test_piece.pitch()
  live note = pitch.nearest_note(@heard)

  <div class="group">
    <h3>"Test piece"</h3>
    <p class="muted">
      "Hold a scrap of the same pipe a quarter of the way down, tap its middle, and read the "
      "lowest tone on a tuner app. About 400 mm works well. Then play it back here, to check "
      "that the tuner didn't catch an overtone."
    </p>
    <div class="fields">
      <Measure
        label="Test length"
        shown="{bench.chosen.test_length}"
        on.enter={set_test_length(value)}
      />
      <Measure
        label="Test pitch"
        unit="Hz"
        shown="{bench.chosen.test_hertz}"
        on.enter={set_test_pitch(value)}
      />
      <button id="test-note" data-rings="" on.click={garden.tap_test_piece()}>
        <Icon name={icons.volume_2}/><span class="sr-only">"Hear the test piece: "</span>
        "{pitch.name_of(@note)}, {words.cents(pitch.cents_above(@heard, @note))}"
      </button>
    </div>
  </div>
}

// The field goes back to `shown` if what's entered isn't taken, so it always agrees with the plan.
view Measure(label: Str, shown: Str, on.enter: Text, unit: Str = "mm", can_lock: Bool = true) {
  <label>
    {label}
    <span class="input">
      <input
        aria-label={label}
        inputmode="decimal"
        value={shown}
        disabled={can_lock and bench.is_cutting}
        on.change={on.enter(value)}
      />
      <span>{unit}</span>
    </span>
  </label>
}

fn read_piece(typed: Str) -> PieceLength? {
  if numerals.whole(typed) is some(number) and PieceLength.of(number) is some(length) {
    return length
  }

  advise("A piece's length is in whole millimeters, from 1 to 12,000.")
  none
}

fn set_test_length(typed: Str) {
  if numerals.whole(typed) is some(number) and TestLength.of(number) is some(length) {
    bench.change(it => it.test_length = length)
  } else {
    advise("The test length is in whole millimeters, from 50 to 3,000.")
  }
}

fn set_test_pitch(typed: Str) {
  if numerals.hundredths(typed) is some(number) and TestHertz.of(number) is some(hertz) {
    bench.change(it => it.test_hertz = hertz)
  } else {
    advise("The test pitch is in hertz, from 20 to 10,000.")
  }
}

fn set_diameter(typed: Str) {
  if numerals.whole(typed) is some(number) and Diameter.of(number) is some(diameter) {
    bench.change(it => it.diameter = diameter)
  } else {
    advise("The diameter is in whole millimeters, from 5 to 100.")
  }
}

fn set_kerf(typed: Str) {
  if numerals.whole(typed) is some(number) and Kerf.of(number) is some(kerf) {
    bench.change(it => it.kerf = kerf)
  } else {
    advise("The saw loss is in whole millimeters, from 0 to 20. Round it up.")
  }
}

fn set_allowance(typed: Str) {
  if numerals.whole(typed) is some(number) and Allowance.of(number) is some(allowance) {
    bench.change(it => it.allowance = allowance)
  } else {
    advise("Cut long by is in whole millimeters, from 0 to 20.")
  }
}

fn advise(advice: Str) {
  toasts.show("That wasn't used. {advice}", kind: :warning, duration: 8s)
}
