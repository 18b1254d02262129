import test_tabs { BrowserTab, css }
import ../helpers { enter, one_long_piece, open_with, refusals, reload_with, saw, size_from_f4 }
import ../rules/design { Design }

with test_tabs

// Each field that takes a whole number, and another number for it. `screen` writes a field as
// `<Name: "400">`, and marks one that's disabled.
fn retypings(tab: BrowserTab) -> List<(Text, Text)> {
  tab.screen().split('<').list()[1..].filter_map(part => {
    (field, rest) = part.cut('>').0.cut_text(": \"")
    shown = try (try rest).strip_suffix("\"")
    figure = if shown == "" { 354 } else { 1 + try shown.cut('.').0.to_int() }
    (Text(field), "{figure}")
  })
}

test "whatever she has typed, a button that commits her either goes by it or waits for it" {
  set_time_limit(5m)
  (button, figures) = each(("Start cutting", ".sums"), ("Size the rest from this: F4", "#sizing"))
  tab = open_with(Design { stock: [1800, 1200], count: 3 })
  if button != "Start cutting" {
    tab.click("Start cutting")
    saw(tab, "F4", 657)
    enter(tab, "Measured pitch of F4", "345")
  }

  before = tab.stored(:local, "design")
  fields = retypings(tab).filter(((field, _)) => not field.starts_with("Piece for"))
  expect fields.has(("Length of another piece", "354"))
  passed_over = fields.filter(((field, typed)) => {
    reload_with(tab, "design", before else "")
    tab.type(field, typed)
    tab.click(button)
    if tab.stored(:local, "design") == before {
      return tab.value(field) != typed or refusals(tab).is_empty()
    }

    unentered = tab.texts(css(figures))
    reload_with(tab, "design", before else "")
    enter(tab, field, typed)
    tab.click(button)
    tab.texts(css(figures)) != unentered
  })

  expect passed_over == []
}

test "a button at the foot of the window says why it waits where she can see that" {
  set_time_limit(120s)
  (width, height) = each((375, 700), (1280, 720))
  (button, field) = each(
    ("Start cutting", "Length of another piece"),
    ("Size the rest from this: F4", "Measured pitch of F4"),
  )

  tab = open_with(one_long_piece)
  tab.resize(width, height)
  if button != "Start cutting" {
    tab.click("Start cutting")
    size_from_f4(tab)
  }

  tab.type(field, "350")
  tab.hover(button)
  box = tab.bounding_box(button)
  tab.scroll_by(button, 0.0, box.y + box.height - F64(height))
  expect tab.bounding_box(button).y > F64(height - 60)
  tab.click(button)
  said = tab.bounding_box(css("#job [role=alert]"))
  expect said.y >= 0.0 and said.y + said.height <= F64(height)
}
