// How the page writes its numbers, names and refusals.
import ../rules/pitch { Millihertz }

pub fn mm(length: Int) -> Text { "{length.with_commas()} mm" }

// Pieces of stock have letters, so that they aren't confused with the tubes, which have numbers.
pub fn piece_name(piece: Int) -> Text { "{Char(u8(65 + piece))}" }

pub fn cents(above: Int) -> Text {
  if above == 0 { return "in tune" }
  "{above.abs()}¢ {if above > 0 { "sharp" } else { "flat" }}"
}

pub fn hertz(rung: Millihertz) -> Text { "{pitch.in_hertz(rung).to_fixed(1)} Hz" }

pub fn refusal(reason: Str) -> Text { "That wasn't used. {reason}" }
