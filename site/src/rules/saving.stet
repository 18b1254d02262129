// Reads designs from the text that the browser has kept, or that a link carries. A slot's reader
// ends in a plain decode of its whole type, which is how `stet check` knows to guard what's saved.
import json
import ./design { Design }
import ./salvage

// The names that the page writes a design with, in their order.
pub const design_names = names_written()

// These came together, so a design that has neither is an older one, and doesn't lack them.
const later_names: List<Text> = ["allowance", "job"]

// How much of the shelf damage has cost. Even `some_lost` may be only what lay between designs.
pub type Loss = some_lost | all_lost

// The texts of the designs on the shelf that can be read, in their order.
data Survey { readable: List<Text>, loss: Loss? }

// A figure that's missing takes the sample's value, and a strange name is passed over.
pub fn decode_design(text: Str) -> Design? {
  if (try json.try_decode<Design>(text)).is_possible() {
    json.try_decode<Design>(text)
  } else {
    none
  }
}

// What's saved has no checksum, so this also turns down text in which a damaged name would let one
// of the sample's figures pass for hers.
pub fn read_design(text: Str) -> Design? {
  saved = json.parse(text) catch _ { return none }
  if has_damaged_name(saved.root()) { return none }
  decode_design(text)
}

// The designs that can be read, in their order. This is none if damage has left none.
pub fn read_shelf(text: Str) -> List<Design>? {
  found = survey(text)
  if found.loss == Loss.all_lost { return none }
  json.try_decode<List<Design>>("[{found.readable.join(",")}]")
}

// This is none if the shelf isn't damaged.
pub fn shelf_loss(text: Str) -> Loss? { survey(text).loss }

fn survey(text: Str) -> Survey {
  listed = items_of(text)
  readable = (listed else salvage.designs_in(text)).filter(item => read_design(item) is not none)
  if listed?.size == readable.size { return Survey { readable, loss: none } }
  Survey { loss: if readable.is_empty() { :all_lost } else { :some_lost }, readable }
}

fn items_of(text: Str) -> List<Text>? {
  saved = json.parse(text) catch _ { return none }
  (try saved.root().as_list()).map(item => item.json())
}

// It has no figures at all, or it lacks one and has a strange name, which may be what's left of it.
fn has_damaged_name(saved: json.Node) -> Bool {
  given = names_in(saved)
  is_older = not given.any(it => later_names.has(it))
  known = design_names.filter(it => not (is_older and later_names.has(it)))
  given.is_empty() or (not known.all(it => given.has(it)) and not given.all(it => known.has(it)))
}

fn names_in(object: json.Node) -> List<Text> {
  (object.as_object() else return []).map(member => Text(member.name))
}

fn names_written() -> List<Text> {
  sample = json.parse(json.encode(Design {})) catch _ { panic("a design is written as JSON") }
  names_in(sample.root())
}
