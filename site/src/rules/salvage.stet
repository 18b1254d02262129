// Finds what may be designs in a shelf that's too damaged to be read as a list.
import ./saving { design_names }

// Every design that the page has ever saved starts like this.
const opening = `{"stock"`

expect design_names[0] == "stock"

pub fn designs_in(text: Str) -> List<Text> {
  text.split_text(opening).list()[1..].filter_map(rest => leading_design("{opening}{rest}"))
}

fn leading_design(text: Str) -> Text? {
  end = try object_end(text)
  (found, rest) = (text[..end], text[end..])

  // A stray brace can end a design early, and then one of the figures that it lacks comes next.
  if next_name(rest) is some(name)
      and design_names.has(name)
      and not found.contains("\"{name}\":") {
    return none
  }

  Text(found)
}

// The position just after the brace that closes the first one.
fn object_end(text: Str) -> Int? {
  var depth = 0
  for at, byte in text.bytes {
    if byte == '{' { depth += 1 }
    if byte == '}' { depth -= 1 }
    if depth == 0 { return at + 1 }
  }

  none
}

// The first name that comes before any other object opens, even if the text ends inside that name.
fn next_name(text: Str) -> Str? {
  (before_any_object, _) = text.cut('{')
  (up_to_closing_quote, _) = before_any_object.cut_text(`":`)
  (_, after_opening_quote) = up_to_closing_quote.cut_last('"')
  after_opening_quote
}

expect next_name(`,"kerf":2,"diameter":25}`) == "kerf"
expect next_name(`ass","scale":"major"`) == "scale"
expect next_name(`,"kerf`) == "kerf"
expect next_name(`,{"kerf":2}`) is none and next_name("]") is none
