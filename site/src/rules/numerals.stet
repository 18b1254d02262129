// Reads the numbers that a person types.
import ./pitch { Hundredths }

// A comma before three digits groups thousands, as the page's own figures do. Any other comma is a
// decimal mark.
fn plain(typed: Str) -> Text {
  (before, some(after)) = typed.trim().cut(',') else return typed.trim()
  if after.cut('.').0.size == 3 { "{before}{after}" } else { "{before}.{after}" }
}

pub fn whole(typed: Str) -> Int? { plain(typed).to_int() }

pub fn hundredths(typed: Str) -> Hundredths? {
  Hundredths.units(try (100.0 * (try plain(typed).to_float())).round().to_int())
}

expect [" 1200 ", "1,200"].all(typed => whole(typed) == 1200)
expect ["", "12,5", "12.5", "1.200", "3 ft"].all(typed => whole(typed) is none)
expect ["1046.5", "1046,5", "1,046.50", "1046.502"].all(typed => hundredths(typed) == 1046.50)
expect ["", "A4", "1e99"].all(typed => hundredths(typed) is none)
