// The shelf, which the page calls Set aside. It keeps the designs that made way for another.
import json
import storage
import ./rules/design { Design }
import ./rules/saving { Loss }

const storage_key = "shelf"

live saved = storage.slot(storage_key, List<Design>(), from_text: saving.read_shelf)

// The oldest is first.
pub live designs = @saved.value

// Returns false, and leaves the design off the shelf, if there's no room to save it.
pub fn keep(leaving: Design) -> Bool {
  change(it => if not it.has(leaving) { it.push(leaving) })
  if not @saved.has_failed { return true }
  discard(leaving)
  false
}

pub fn discard(unwanted: Design) { change(it => it.retain(other => other != unwanted)) }

// A save mends the list, so this is the last chance to find damage in it.
fn change(make_change: pure fn(edit List<Design>)) {
  look_for_damage()
  @saved.change(make_change)
}

// The text tells new damage from what she's already been told of.
pub data Damage { text: Text, loss: Loss }

// The last that this visit has found, even if a save has since mended it.
pub var damage: Damage? = none

task look_on_arrival { look_for_damage() }
live other_tabs = storage.watch(storage_key, on.outside_change: look_for_damage())

fn look_for_damage() {
  text = Storage.get(:local, storage_key) else return

  // Reading a list replays all of its jobs, which is needless for one that's been read already.
  if text == json.encode(@designs) or @damage?.text == text { return }
  if saving.shelf_loss(text) is some(loss) { @damage = Damage { text, loss } }
}
