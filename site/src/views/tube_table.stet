// Every figure that's needed to make each tube.
import fields
import extra/data_table
import ../rules/hanging { Hanging, HungTube }
import ../rules/pitch
import ../rules/progress { Progress }
import ./words

pub data Row {
  number: Int,
  note: Text,
  piece: Text,
  sawn: Text,
  length: Text,
  hole: Text,
  cord: Text,
  hertz: Text,
  tuning: Text,
}

pub Row is fields.Fields

fn row_for(hung: HungTube, work: Progress) -> Row {
  tube = hung.tube
  Row {
    number: hung.number,
    note: pitch.name_of(tube.note),
    piece: match tube.stage {
      :planned(piece) => words.piece_name(piece)
      :needs_pipe => "needs pipe"
      :sawn(piece) => "{words.piece_name(piece)}, sawn"
    },
    sawn: if tube.is_sawn() { "done" } else { words.mm(work.saw_length(tube)) },
    length: words.mm(tube.length),
    hole: words.mm(hung.hole),
    cord: words.mm(hung.cord()),
    hertz: words.hertz(tube.pitch),
    tuning: words.cents(pitch.cents_above(tube.pitch, tube.note)),
  }
}

pub view TubeTable(chime: Hanging, work: Progress) {
  live columns = [
    data_table.column("note", "Tube", sortable: false),
    data_table.column("piece", "From", sortable: false),
    data_table.column("sawn", "Saw at", sortable: false, numeric: true),
    data_table.column("length", "Length", sortable: false, numeric: true),
    data_table.column("hole", "Hole", sortable: false, numeric: true),
    data_table.column("cord", "Cord", sortable: false, numeric: true),
    data_table.column("hertz", "Pitch", sortable: false, numeric: true),
    data_table.column("tuning", "Tuning", sortable: false, numeric: true),
  ].filter(column => column.field != "sawn" or work.plan.pipe.allowance > 0)
  live rows = chime.tubes.map(hung => row_for(hung, work))
  live table = data_table.table(@rows, row => "{row.number}", @columns)

  <data_table.Table table={@table} label="Tubes to cut" class="tubes" cards={false}>
    view cell(row, field) {
      match field {
        "note" => "{row.number} · {row.note}"
        "length" => <b>{row.length}</b>
        else => "{@table.cell_text(row, field)}"
      }
    }
  </data_table.Table>
}
