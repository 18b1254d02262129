// The designs that made way for a link's, and the jobs that she left. Each stays until she brings
// it back or discards it.
import widgets/dialog
import ../bench
import ../rules/design { Design }
import ../shelf
import ./words { mm }

pub view Shelf() {
  if shelf.designs.is_empty() { return }

  <section id="shelf" class="screen-only">
    <h2>"Set aside"</h2>
    <ul class="list" tabindex="-1">
      for i, kept in shelf.designs key i { <Row number={i + 1} kept={kept}/> }
    </ul>
  </section>
}

view Row(number: Int, kept: Design) {
  fn bring_back() {
    // If this is refused, the page's own notice says that a save has failed.
    _ = bench.switch_to(kept)
  }

  <li>
    <div>{notes_of(kept)}<small>{pipe_of(kept)}</small></div>
    <button class="small" aria-label="Bring back design {number}" on.click={bring_back()}>
      "Bring back"
    </button>
    <button
      class="ghost small"
      aria-label="Discard design {number}"
      on.click={ask_to_discard(kept)}
    >
      "Discard"
    </button>
  </li>
}

action ask_to_discard(kept: Design) {
  skip if running

  detail = "{notes_of(kept)}. {pipe_of(kept)}."
  if await dialog.confirm(
    "Discard this design?",
    detail,
    accept: "Discard it",
    is_destructive: true,
  ) {
    shelf.discard(kept)
  }
}

fn notes_of(kept: Design) -> Text {
  chime = "{kept.mood.label}, {kept.scale.label}"
  if kept.job is not none and kept.progress() is some(work) {
    return "{chime}, {work.tubes.count(tube => tube.is_sawn())} of {work.tubes.size} tubes sawn"
  }

  "{chime}, {kept.count} tubes"
}

fn pipe_of(kept: Design) -> Text {
  "{mm(kept.stock.sum())} of pipe, of which {mm(kept.test_length)} rings at {kept.test_hertz} Hz"
}
