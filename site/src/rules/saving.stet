// Reads what the browser has kept. A figure that's missing takes the sample's value, so these turn
// down text in which that would hide damage. Each ends in a plain decode of its whole type, which
// is how `stet check` knows to guard what's been saved.
import json
import ./design { Design }

pub fn read_design(text: Str) -> Design? {
  saved = json.parse(text) catch _ { return none }
  if is_damaged(saved.root()) { none } else { json.try_decode<Design>(text) }
}

pub fn read_shelf(text: Str) -> List<Design>? {
  saved = json.parse(text) catch _ { return none }
  for kept in try saved.root().as_list() {
    if is_damaged(kept) { return none }
  }

  json.try_decode<List<Design>>(text)
}

// It has no figures at all, or it lacks one and has a strange name, which may be what's left of it.
fn is_damaged(saved: json.Node) -> Bool {
  whole = json.parse(json.encode(Design {})) catch _ { panic("a design is written as JSON") }
  (known, given) = (names_in(whole.root()), names_in(saved))
  given.is_empty() or (not known.all(it => given.has(it)) and not given.all(it => known.has(it)))
}

fn names_in(object: json.Node) -> List<Text> {
  (object.as_object() else return []).map(member => Text(member.name))
}
