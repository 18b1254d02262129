// Where a person describes the pipe that she has.
import icons { Icon }
import widgets/toasts
import ../bench
import ../garden
import ../rules/design { PieceLength, most_pieces }
import ../rules/numerals
import ../rules/hanging { Diameter }
import ../rules/pitch { TestHertz, TestLength }
import ../rules/plan { Allowance, Kerf }
import ../rules/tone { Metal }
import ./number_field { NumberField }
import ./words

// What she has typed in Another. That field is only there while there's room for a piece.
var another = ""
live has_room = bench.stock.size < most_pieces
pub live has_unentered_piece = @has_room and not @another.is_blank()

pub view PipeForm() {
  <section class="screen-only">
    <h2>"Your pipe"</h2>
    <Stock/>
    <TestPieceFields/>
    <div class="fields">
      <label>
        "Metal"
        <select value={bench.chosen.metal} on.change={bench.change(it => it.metal = value)}>
          for metal in Metal.all { <option value={metal.name}>{metal.label}</option> }
        </select>
      </label>
      <Figure
        label="Outside diameter"
        figure={bench.chosen.diameter}
        can_lock={false}
        parse={typed => Diameter.of(try numerals.whole(typed))}
        rule="The diameter is in whole millimeters, from 5 to 100."
        on.enter={bench.change(it => it.diameter = value)}
      />
      <Figure
        label="Saw loss per cut"
        figure={bench.chosen.kerf}
        parse={typed => Kerf.of(try numerals.whole(typed))}
        rule="The saw loss is in whole millimeters, from 0 to 20. Round it up."
        on.enter={bench.change(it => it.kerf = value)}
      />
      <Figure
        label="Cut long by"
        figure={bench.chosen.allowance}
        parse={typed => Allowance.of(try numerals.whole(typed))}
        rule="Cut long by is in whole millimeters, from 0 to 20."
        on.enter={bench.change(it => it.allowance = value)}
      />
    </div>
  </section>
}

view Stock() {
  <div class="group">
    <h3>"Lengths on hand"</h3>
    <div class="fields" tabindex="-1">
      for piece, length in bench.stock key piece { <Piece piece={piece} length={length}/> }
      if @has_room { <AnotherPiece/> }
    </div>
    if bench.is_cutting {
      <p class="muted">"These are locked. The cutting plan has what's left of each."</p>
    }
    if bench.stock.size == most_pieces {
      <p class="muted">"That's as many as the page takes. If you have more, list the longest."</p>
    }
  </div>
}

view Piece(piece: Int, length: Int) {
  live name = words.piece_name(piece)

  <div class="input piece">
    <b aria-hidden="true">{@name}</b>
    <input
      aria-label="Length of piece {@name}"
      inputmode="numeric"
      value="{length}"
      disabled={bench.is_cutting}
      on.change={bench.resize_piece(piece, piece_or_refuse(value) else return)}
    />
    <span>"mm"</span>
    <button
      class="ghost icon small"
      aria-label="Remove piece {@name}"
      disabled={bench.is_cutting}
      on.click={bench.remove_piece(piece)}
    >
      <Icon name={icons.x}/>
    </button>
  </div>
}

view AnotherPiece() {
  fn add() {
    bench.add_piece(piece_or_refuse(@another) else return)
    @another = ""
  }

  <form on.submit={add()}>
    <div class="input another">
      <input
        aria-label="Length of another piece"
        placeholder="Another"
        inputmode="numeric"
        value={edit @another}
      />
      <span>"mm"</span>
      <button class="ghost icon small" aria-label="Add piece"><Icon name={icons.plus}/></button>
    </div>
  </form>
}

view TestPieceFields() {
  live heard = bench.pipe.test_piece.pitch()
  live note = pitch.nearest_note(@heard)

  <div class="group">
    <h3>"Test piece"</h3>
    <p class="muted">
      "Hold a scrap of the same pipe a quarter of the way down, tap its middle, and read the "
      "lowest tone on a tuner app. About 400 mm works well. Then play it back here, to check "
      "that the tuner didn't catch an overtone."
    </p>
    <div class="fields">
      <Figure
        label="Test length"
        figure={bench.chosen.test_length}
        parse={typed => TestLength.of(try numerals.whole(typed))}
        rule="The test length is in whole millimeters, from 50 to 3,000."
        on.enter={bench.change(it => it.test_length = value)}
      />
      <Figure
        label="Test pitch"
        unit="Hz"
        figure={bench.chosen.test_hertz}
        parse={typed => TestHertz.of(try numerals.hundredths(typed))}
        rule="The test pitch is in hertz, from 20 to 10,000."
        on.enter={bench.change(it => it.test_hertz = value)}
      />
      // double_press.stet lets both halves of a double press through, since each is a strike.
      <button id="test-note" data-rings-every-press="" on.click={garden.tap_test_piece()}>
        <Icon name={icons.volume_2}/><span class="sr-only">"Hear the test piece: "</span>
        "{pitch.name_of(@note)}, {words.cents(pitch.cents_above(@heard, @note))}"
      </button>
    </div>
  </div>
}

// One of the design's figures. What `parse` doesn't take is refused with the `rule`, and the field
// goes back to the figure, so it always agrees with the plan.
view Figure<T: Shown + Copy + Owned>(
  label: Str,
  figure: T,
  parse: fn(Str) -> T?,
  rule: Str,
  on.enter: T,
  unit: Str = "mm",
  can_lock: Bool = true,
) {
  <NumberField
    label={label}
    unit={unit}
    aria-label={label}
    value="{figure}"
    disabled={can_lock and bench.is_cutting}
    on.change={on.enter(parse(value) else return refuse(rule))}
  />
}

fn piece_or_refuse(typed: Str) -> PieceLength? {
  if numerals.whole(typed) is some(number) and PieceLength.of(number) is some(length) {
    return length
  }

  refuse("A piece's length is in whole millimeters, from 1 to 12,000.")
  none
}

fn refuse(reason: Str) {
  toasts.show(words.refusal(reason), kind: :warning, duration: 8s)
}
