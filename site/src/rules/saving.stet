// Reads what the browser has kept. A figure that's missing takes the sample's value, so these turn
// down text in which that would hide damage. Each ends in a plain decode of its whole type, which
// is how `stet check` knows to guard what's been saved.
import json
import ./design { Design }

// These came together, so a design that has neither is an older one, and doesn't lack them.
const later_names: List<Text> = ["allowance", "job"]

pub fn read_design(text: Str) -> Design? {
  saved = json.parse(text) catch _ { return none }
  if is_damaged(saved.root()) { return none }
  if (try json.try_decode<Design>(text)).is_possible() {
    json.try_decode<Design>(text)
  } else {
    none
  }
}

// The designs that can be read, in their order. This is none if damage has left none.
pub fn read_shelf(text: Str) -> List<Design>? {
  readable = (items_of(text) else salvage(text)).filter(item => read_design(item) is not none)
  if readable.is_empty() and is_shelf_damaged(text) { return none }
  json.try_decode<List<Design>>("[{readable.join(",")}]")
}

pub fn is_shelf_damaged(text: Str) -> Bool {
  (items_of(text) else return true).any(item => read_design(item) is none)
}

fn items_of(text: Str) -> List<Text>? {
  saved = json.parse(text) catch _ { return none }
  (try saved.root().as_list()).map(item => item.json())
}

// What may be designs, in a text that's no longer a list. Each is found by its first name.
fn salvage(text: Str) -> List<Text> {
  opening = `{"stock"`
  text.split_text(opening).list()[1..].filter_map(rest => leading_design("{opening}{rest}"))
}

fn leading_design(text: Str) -> Text? {
  end = try object_end(text)
  (found, rest) = (text[..end], text[end..].cut('{').0)

  // A stray brace can end a design early, and then one of the figures that it lacks comes next.
  next = json.quote(rest.cut_text(`":`).0.cut_last('"').1 else "") + ":"
  if json.encode(Design {}).contains(next) and not found.contains(next) { return none }
  Text(found)
}

fn object_end(text: Str) -> Int? {
  var depth = 0
  for at, byte in text.bytes {
    if byte == '{' { depth += 1 }
    if byte == '}' { depth -= 1 }
    if depth == 0 { return at + 1 }
  }

  none
}

// It has no figures at all, or it lacks one and has a strange name, which may be what's left of it.
fn is_damaged(saved: json.Node) -> Bool {
  whole = json.parse(json.encode(Design {})) catch _ { panic("a design is written as JSON") }
  given = names_in(saved)
  is_older = not given.any(it => later_names.has(it))
  known = names_in(whole.root()).filter(it => not (is_older and later_names.has(it)))
  given.is_empty() or (not known.all(it => given.has(it)) and not given.all(it => known.has(it)))
}

fn names_in(object: json.Node) -> List<Text> {
  (object.as_object() else return []).map(member => Text(member.name))
}
