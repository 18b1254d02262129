// What the tests of the accounts, the entries and the advice share.
import ./design { Design }

// The sample's tubes are F4 657, A4 585, C5 537, D5 507, F5 465 and G5 438.
pub const f4 = 65
pub const a4 = 69
const c5 = 72

pub fn started(chosen: Design = Design {}) -> Progress {
  Progress(chosen.grow() else panic("it fits"))
}

fn lefts(work: Progress) -> List<Size> { work.pieces.map(piece => piece.left) }

// Each tube's planned piece, where "*" is sawn and "-" needs pipe.
fn places(work: Progress) -> Text {
  work.tubes
    .map(tube => match tube.stage {
      :planned(piece) => "{Char(u8(65 + piece))}"
      :needs_pipe => "-"
      :sawn(_) => "*"
    })
    .join("")
}

fn lengths(work: Progress) -> List<Int> { work.tubes.map(tube => tube.length) }
