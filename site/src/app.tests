import json
import test_tabs { BrowserTab, css, open_blank_tab, open_tab, wait }
import ./helpers {
  card, column, enabled_buttons, enter, fanfare, link_to, one_long_piece, open_with, refusals,
  reload_with, saw, size_from_f4, start_cutting, tune_f4,
}
import ./rules/design { Design }

with test_tabs

test "a first visit shows a chime that fits" {
  tab = open_tab("/")
  expect column(tab, "Tube") == ["1 · F4", "2 · A4", "3 · C5", "4 · D5", "5 · F5", "6 · G5"]
  expect tab.is_visible("All 6 tubes fit your pipe, just as you dialed them.")
}

test "a printout has the plans and what they were made from, and no controls" {
  tab = open_with(fanfare)
  expect tab.is_visible("Your pipe") and tab.is_visible("Hear it in the breeze")
  tab.set_printing(true)
  expect not tab.is_visible("Your pipe") and not tab.is_visible("Hear it in the breeze")
  expect tab.is_visible("Cutting plan") and tab.is_visible("Hanging plan")
  expect tab.texts(css(".print-only")) == [
    "Radiant, Major. Aluminum pipe, 20 mm across, of which 400 mm rings at 880.00 Hz. "
      + "Each cut loses 2 mm.",
  ]
}

test "two tabs keep each other's changes" {
  (first, second) = (open_with(fanfare), open_tab("/"))
  first.type("Length of another piece", "350")
  second.click("Remove piece A")
  first.click("Add piece")
  enter(second, "Saw loss per cut", "1")
  expect second.texts(css(".sums b")) == ["A · 900 mm", "B · 350 mm"]
  expect column(first, "Length") == column(second, "Length")
}

// This shows every button: the set has to move up, a length is typed, and two designs are set
// aside.
fn fill_page(tab: BrowserTab) {
  tab.store(:local, "design", json.encode(Design { ..fanfare, stock: [700, 600, 500] }))
  tab.store(:local, "shelf", json.encode([fanfare, Design { kerf: 3 }]))
  tab.reload()
  tab.type("Length of another piece", "350")
}

// All that's saved, and all that the page says.
fn outcome(tab: BrowserTab) -> (Text?, Text?, Text) {
  (tab.stored(:local, "design"), tab.stored(:local, "shelf"), tab.screen())
}

fn outcome_after(tab: BrowserTab, press: fn()) -> (Text?, Text?, Text) {
  fill_page(tab)
  press()
  outcome(tab)
}

test "a double click on any button saves and says just what one click does" {
  set_time_limit(5m)
  tab = open_tab("/")
  fill_page(tab)

  buttons = enabled_buttons(tab)
  expect buttons.has("Add it") and buttons.has("Bring back design 2")
  unlike = buttons.filter(button => {
    outcome_after(tab, () => tab.double_click(button))
      != outcome_after(tab, () => tab.click(button))
  })

  expect unlike == []
}

test "the largest chime fits a phone" {
  tab = open_with(Design { stock: [12_000, 50], size: 36, count: 8, allowance: each(0, 20) })
  tab.resize(340, 700)
  expect not tab.overflows_horizontally(css("html"))
  tab.resize(375, 700)
  expect not tab.overflows_horizontally(css(".tubes"))
}

test "random use never breaks the page" {
  set_time_limit(120s)
  tab = open_tab("/")
  tab.set_frame_rate(2)
  tab.run_random_steps(60)
}

test "a job's printout says what's sawn and right, and what's still to saw, and has no controls" {
  set_time_limit(120s)
  tab = open_tab("/")
  tune_f4(tab)
  controls = ["Undo", "Back to the dials", "Scrap F4", "Mark sawn: A4", "Hear F4"]
  expect controls.all(it => tab.is_visible(it))
  tab.set_printing(true)
  expect not controls.any(it => tab.is_visible(it))
  expect tab.texts(css("#job .badge")) == ["Sawn", "To saw", "To saw", "To saw", "To saw", "To saw"]
  expect tab.is_visible("It's right.") and tab.is_visible("Saw 591 mm from A.")
  expect tab.is_visible("Sawn: 663 + 2 to the saw, 1,135 mm left")
  expect tab.texts(css(".print-only"))[0].ends_with("Each tube is cut long by 6 mm, to be trimmed.")
}

test "a printout has the resized lengths and the measurement in use, and not its button" {
  set_time_limit(120s)
  tab = start_cutting(one_long_piece)
  size_from_f4(tab)
  tab.set_printing(true)
  expect column(tab, "Length") == ["657 mm", "589 mm", "540 mm", "510 mm", "468 mm", "441 mm"]
  expect tab.is_visible("Saw 589 mm from A.")
  expect tab.is_visible("The rest are sized from F4, at 657 mm and 354.00 Hz.")
  expect not tab.is_visible("Size the rest from this: F4")
}

fn fits_phone(tab: BrowserTab) -> Bool {
  boxes = tab.bounding_boxes(css("#job :is(.input, label, select, button, .state, .advice)"))
  boxes.all(box => box.x >= 0.0 and box.width >= 24.0 and box.x + box.width <= 375.0)
    and not ["html", ".tubes", "#job li"].any(it => tab.overflows_horizontally(css(it)))
}

test "on a phone, every entry can be made and every tube's advice read, with no sideways scrolling" {
  set_time_limit(120s)
  tab = open_tab("/")
  tab.resize(375, 700)
  tune_f4(tab)
  expect card(tab, 1)[1] == "It's right." and fits_phone(tab)
  tab.type("Piece for A4", "C · 900 mm left")
  saw(tab, "A4", 899)
  expect fits_phone(tab)
  saw(tab, "A4", 898)
  tab.click("Scrap F4")
  enter(tab, "Length of another piece", "500")
  expect tab.count(css(".piece")) == 5 and fits_phone(tab)
  tab.click("Undo")
  tab.click("Back to the dials")
  expect fits_phone(tab)
  tab.click("Set the job aside")
  expect tab.is_visible("Bring back design 1") and not tab.overflows_horizontally(css("html"))
}

test "on a phone, the rest can be sized with no sideways scrolling" {
  set_time_limit(120s)
  tab = start_cutting(one_long_piece)
  tab.resize(375, 700)
  size_from_f4(tab)
  expect card(tab, 2)[1] == "Saw 589 mm from A." and fits_phone(tab)
}

test "a job with the longest and the shortest tubes fits a phone" {
  set_time_limit(120s)
  tab = start_cutting(Design { stock: [12_000, 900], size: 35, count: 8, allowance: 20 })
  tab.resize(375, 700)
  saw(tab, "D♯3", 80)
  saw(tab, "C♯3", 11_900)
  expect column(tab, "From").has("needs pipe") and fits_phone(tab)
}

test "a double click on a job's button saves and says just what one click does" {
  set_time_limit(5m)
  tab = start_cutting(Design { stock: [3201] })
  saw(tab, "F4", 700)
  enter(tab, "Measured pitch of F4", "308")
  job = tab.stored(:local, "design") else panic("it's saved")
  buttons = [
    "Mark sawn: A4",
    "Enter pitch of F4",
    "Enter trim of F4",
    "Scrap F4",
    "Add it",
    "Undo",
    "Size the rest from this: F4",
  ]
  for button in buttons {
    var outcomes = List<(Text?, Text?, Text)>()
    for is_double in [false, true] {
      tab.store(:local, "design", job)
      tab.reload()
      if not button.starts_with("Size the rest") { tab.type("Measured pitch of F4", "310") }
      tab.type("Trimmed length of F4", "690")
      if is_double { tab.double_click(button) } else { tab.click(button) }
      outcomes.push(outcome(tab))
    }

    expect outcomes[0].0 != job and outcomes[1] == outcomes[0]
  }
}

test "random use never breaks a job" {
  set_time_limit(120s)
  tab = open_tab("/")
  tab.set_frame_rate(2)
  tune_f4(tab)
  tab.run_random_steps(60)
}

// Each field that takes a whole number, and another number for it. `screen` writes a field as
// `<Name: "400">`, and marks one that's disabled.
fn retypings(tab: BrowserTab) -> List<(Text, Text)> {
  tab.screen().split('<').list()[1..].filter_map(part => {
    (field, rest) = part.cut('>').0.cut_text(": \"")
    shown = try (try rest).strip_suffix("\"")
    figure = if shown == "" { 354 } else { 1 + try shown.cut('.').0.to_int() }
    (Text(field), "{figure}")
  })
}

test "whatever she has typed, a button that commits her either goes by it or waits for it" {
  set_time_limit(5m)
  (button, figures) = each(("Start cutting", ".sums"), ("Size the rest from this: F4", "#sizing"))
  tab = open_with(Design { stock: [1800, 1200], count: 3 })
  if button != "Start cutting" {
    tab.click("Start cutting")
    saw(tab, "F4", 657)
    enter(tab, "Measured pitch of F4", "345")
  }

  before = tab.stored(:local, "design")
  fields = retypings(tab).filter(((field, _)) => not field.starts_with("Piece for"))
  expect fields.has(("Length of another piece", "354"))
  passed_over = fields.filter(((field, typed)) => {
    reload_with(tab, "design", before else "")
    tab.type(field, typed)
    tab.click(button)
    if tab.stored(:local, "design") == before {
      return tab.value(field) != typed or refusals(tab).is_empty()
    }

    unentered = tab.texts(css(figures))
    reload_with(tab, "design", before else "")
    enter(tab, field, typed)
    tab.click(button)
    tab.texts(css(figures)) != unentered
  })

  expect passed_over == []
}

test "a button at the foot of the window says why it waits where she can see that" {
  set_time_limit(120s)
  (width, height) = each((375, 700), (1280, 720))
  (button, field) = each(
    ("Start cutting", "Length of another piece"),
    ("Size the rest from this: F4", "Measured pitch of F4"),
  )

  tab = open_with(one_long_piece)
  tab.resize(width, height)
  if button != "Start cutting" {
    tab.click("Start cutting")
    size_from_f4(tab)
  }

  tab.type(field, "350")
  tab.hover(button)
  box = tab.bounding_box(button)
  tab.scroll_by(button, 0.0, box.y + box.height - F64(height))
  expect tab.bounding_box(button).y > F64(height - 60)
  tab.click(button)
  said = tab.bounding_box(css("#job [role=alert]"))
  expect said.y >= 0.0 and said.y + said.height <= F64(height)
}

test "a double click on Cancel doesn't turn the dial that's behind it" {
  set_time_limit(120s)
  tab = open_tab("/")
  tab.resize(1280, 720)
  enter(tab, "Test pitch", "900")
  tab.visit(link_to(Design { stock: [3000, 2000] }))
  tab.click("Discard design 1")
  tab.double_click("Cancel")
  for _ in 0..2 {
    expect tab.texts(css("#mood-dial strong")) == ["Serene"]
    tab.reload()
  }
}

// The second half of a double tap is a little off the first, on whatever is there by then.
fn tap_again(tab: BrowserTab, x: F64, y: F64) {
  wait(150ms)
  front = css(if tab.count(css("dialog[open]")) > 0 { "dialog[open]" } else { "html" })
  box = tab.bounding_box(front)
  tab.finger_down(front, x - box.x + 3.0, y - box.y - 3.0)
  tab.finger_up()
}

fn double_tap(tab: BrowserTab, target: Str) {
  tab.hover(target)
  box = tab.bounding_box(target)
  tab.tap(target)
  tap_again(tab, box.x + box.width / 2.0, box.y + box.height / 2.0)
}

test "a double tap on Bring back doesn't turn the dial that takes its place" {
  set_time_limit(120s)
  tab = open_blank_tab()
  tab.add_touch_screen()
  tab.resize(390, 844)
  tab.visit("/")
  enter(tab, "Test pitch", "900")
  tab.visit(link_to(Design {}))
  double_tap(tab, "Bring back design 1")
  for _ in 0..2 {
    expect column(tab, "Length").size == 6 and column(tab, "Length")[0] == "642 mm"
    tab.reload()
  }
}

test "a double click on Enter trim doesn't say that the trim wasn't used" {
  set_time_limit(120s)
  tab = start_cutting()
  tab.click("Mark sawn: F4")
  tab.type("Trimmed length of F4", "650")
  tab.double_click("Enter trim of F4")
  expect column(tab, "Length")[0] == "650 mm" and refusals(tab) == []
}

// Each of these moves the page, or uncovers it: the presses that lead up to one, and then its own.
const uncoverings: List<(List<Text>, Text)> = [
  ([], "Dismiss"),
  ([], "Bring back design 1"),
  (["Discard design 1"], "Cancel"),
  (["Discard design 1"], "Discard it"),
  (["Dismiss", "Start cutting"], "Go to the saw"),
  (["Dismiss", "Start cutting", "Mark sawn: F4", "Back to the dials"], "Use the sawn tubes too"),
  (["Dismiss", "Start cutting", "Mark sawn: F4", "Back to the dials"], "Set the job aside"),
]

test "wherever the page moves to, a double click or tap does and says just what one does" {
  set_time_limit(5m)
  (width, height, is_touch) = each((1280, 720, false), (390, 844, true))
  tab = open_tab("/")
  tab.resize(width, height)
  unlike = uncoverings.filter(((lead_up, button)) => {
    outcomes = [false, true].map(is_double => {
      tab.store(:local, "shelf", json.encode([Design { test_hertz: 900.00 }]))
      reload_with(tab, "design", "damaged")
      tab.scroll_by(css("html"), 0.0, -9000.0)
      for earlier in lead_up { tab.click(earlier) }
      match (is_touch, is_double) {
        (false, false) => tab.click(button)
        (false, true) => tab.double_click(button)
        (true, false) => tab.tap(button)
        (true, true) => double_tap(tab, button)
      }

      outcome(tab)
    })

    outcomes[0] != outcomes[1]
  })

  expect unlike.map(((_, button)) => button) == []
}

test "a double tap on any part of a dial turns it just as one tap does, though that moves the page" {
  set_time_limit(5m)
  (dial, has_notice) = (css("#size-dial svg"), each(false, true))
  tab = open_tab("/")
  tab.resize(each(390, 800), 1000)
  unlike = [(0.0, -40.0), (30.0, -15.0), (-35.0, 10.0)].filter(((x, y)) => {
    outcomes = [false, true].map(is_double => {
      reload_with(tab, "design", if has_notice { "damaged" } else { json.encode(Design {}) })
      box = tab.bounding_box(dial)
      tab.finger_down(dial, x, y)
      tab.finger_up()
      if is_double {
        tap_again(
          tab,
          box.x + box.width * (x + 50.0) / 100.0,
          box.y + box.height * (y + 50.0) / 100.0,
        )
      }

      outcome(tab)
    })

    outcomes[0] != outcomes[1]
  })

  expect unlike == []
}
