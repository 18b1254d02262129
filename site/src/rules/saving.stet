// Reads what the browser has kept. A figure that's missing takes the sample's value, so these turn
// down text in which that would hide damage. Each ends in a plain decode of its whole type, which
// is how `stet check` knows to guard what's been saved.
import json
import ./design { Design }

// These came together, so a design that has neither is an older one, and doesn't lack them.
const later_names: List<Text> = ["allowance", "job"]

pub fn read_design(text: Str) -> Design? {
  saved = json.parse(text) catch _ { return none }
  if is_damaged(saved.root()) { return none }
  if (try json.try_decode<Design>(text)).is_possible() {
    json.try_decode<Design>(text)
  } else {
    none
  }
}

pub fn read_shelf(text: Str) -> List<Design>? {
  saved = json.parse(text) catch _ { return none }
  for kept in try saved.root().as_list() {
    if is_damaged(kept) { return none }
  }

  if not (try json.try_decode<List<Design>>(text)).all(kept => kept.is_possible()) { return none }
  json.try_decode<List<Design>>(text)
}

// It has no figures at all, or it lacks one and has a strange name, which may be what's left of it.
fn is_damaged(saved: json.Node) -> Bool {
  whole = json.parse(json.encode(Design {})) catch _ { panic("a design is written as JSON") }
  given = names_in(saved)
  is_older = not given.any(it => later_names.has(it))
  known = names_in(whole.root()).filter(it => not (is_older and later_names.has(it)))
  given.is_empty() or (not known.all(it => given.has(it)) and not given.all(it => known.has(it)))
}

fn names_in(object: json.Node) -> List<Text> {
  (object.as_object() else return []).map(member => Text(member.name))
}
