import json
import test_tabs { BrowserTab, css, open_blank_tab, open_tab, wait }
import ./helpers {
  column, enabled_buttons, enter, fanfare, link_to, open_with, refusals, reload_with, roomy, saw,
  start_cutting,
}
import ./rules/design { Design }
import ./speaker { Ear, Speaker, heard }

with test_tabs

// This shows every button: the set has to move up, a length is typed, and two designs are set
// aside.
fn fill_page(tab: BrowserTab) {
  tab.store(:local, "design", json.encode(Design { ..fanfare, stock: [700, 600, 500] }))
  tab.store(:local, "shelf", json.encode([fanfare, Design { kerf: 3 }]))
  tab.reload()
  tab.type("Length of another piece", "350")
}

// All that's saved, and all that the page says.
fn outcome(tab: BrowserTab) -> (Text?, Text?, Text) {
  (tab.stored(:local, "design"), tab.stored(:local, "shelf"), tab.screen())
}

fn outcome_after(tab: BrowserTab, press: fn()) -> (Text?, Text?, Text) {
  fill_page(tab)
  press()
  outcome(tab)
}

test "a double click on any button saves and says just what one click does" {
  set_time_limit(5m)
  tab = open_tab("/")
  fill_page(tab)

  buttons = enabled_buttons(tab)
  expect buttons.has("Add it") and buttons.has("Bring back design 2")
  unlike = buttons.filter(button => {
    outcome_after(tab, () => tab.double_click(button))
      != outcome_after(tab, () => tab.click(button))
  })

  expect unlike == []
}

test "a double click on a job's button saves and says just what one click does" {
  set_time_limit(5m)
  tab = start_cutting(Design { stock: [3201] })
  saw(tab, "F4", 700)
  enter(tab, "Measured pitch of F4", "308")
  job = tab.stored(:local, "design") else panic("it's saved")
  buttons = [
    "Mark sawn: A4",
    "Enter pitch of F4",
    "Enter trim of F4",
    "Scrap F4",
    "Add it",
    "Undo",
    "Size the rest from this: F4",
  ]
  for button in buttons {
    var outcomes = List<(Text?, Text?, Text)>()
    for is_double in [false, true] {
      tab.store(:local, "design", job)
      tab.reload()
      if not button.starts_with("Size the rest") { tab.type("Measured pitch of F4", "310") }
      tab.type("Trimmed length of F4", "690")
      if is_double { tab.double_click(button) } else { tab.click(button) }
      outcomes.push(outcome(tab))
    }

    expect outcomes[0].0 != job and outcomes[1] == outcomes[0]
  }
}

test "a double click removes one piece" {
  tab = open_with(fanfare)
  tab.double_click("Remove piece A")
  expect tab.count(css(".piece")) == 1
}

test "a double click on Undo takes back one entry" {
  set_time_limit(120s)
  tab = start_cutting()
  enter(tab, "Length of another piece", "350")
  enter(tab, "Length of another piece", "275")
  tab.double_click("Undo")
  expect tab.texts(css("#last-entry")) == ["Last entry: a piece of 350 mm added."]
}

test "a double click on Enter trim doesn't say that the trim wasn't used" {
  set_time_limit(120s)
  tab = start_cutting()
  tab.click("Mark sawn: F4")
  tab.type("Trimmed length of F4", "650")
  tab.double_click("Enter trim of F4")
  expect column(tab, "Length")[0] == "650 mm" and refusals(tab) == []
}

test "a double click rings twice, since each strike is heard" with Speaker = Ear {} {
  set_time_limit(120s)
  tab = start_cutting(fanfare)
  tab.double_click(each("Ring A5", "Hear A5", css("#test-note")))
  expect heard() == [880_000, 880_000]
}

test "a double click on Cancel doesn't turn the dial that's behind it" {
  set_time_limit(120s)
  tab = open_tab("/")
  tab.resize(1280, 720)
  enter(tab, "Test pitch", "900")
  tab.visit(link_to(Design { stock: [3000, 2000] }))
  tab.click("Discard design 1")
  tab.double_click("Cancel")
  for _ in 0..2 {
    expect tab.texts(css("#mood-dial strong")) == ["Serene"]
    tab.reload()
  }
}

// The second half of a double tap is a little off the first, on whatever is there by then.
fn tap_again(tab: BrowserTab, x: F64, y: F64) {
  wait(150ms)
  front = css(if tab.count(css("dialog[open]")) > 0 { "dialog[open]" } else { "html" })
  box = tab.bounding_box(front)
  tab.finger_down(front, x - box.x + 3.0, y - box.y - 3.0)
  tab.finger_up()
}

fn double_tap(tab: BrowserTab, target: Str) {
  tab.hover(target)
  box = tab.bounding_box(target)
  tab.tap(target)
  tap_again(tab, box.x + box.width / 2.0, box.y + box.height / 2.0)
}

test "a double tap on Bring back doesn't turn the dial that takes its place" {
  set_time_limit(120s)
  tab = open_blank_tab()
  tab.add_touch_screen()
  tab.resize(390, 844)
  tab.visit("/")
  enter(tab, "Test pitch", "900")
  tab.visit(link_to(Design {}))
  double_tap(tab, "Bring back design 1")
  for _ in 0..2 {
    expect column(tab, "Length").size == 6 and column(tab, "Length")[0] == "642 mm"
    tab.reload()
  }
}

// Each of these moves the page, or uncovers it: the presses that lead up to one, and then its own.
const uncoverings: List<(List<Text>, Text)> = [
  ([], "Dismiss"),
  ([], "Bring back design 1"),
  (["Discard design 1"], "Cancel"),
  (["Discard design 1"], "Discard it"),
  (["Dismiss", "Start cutting"], "Go to the saw"),
  (["Dismiss", "Start cutting", "Mark sawn: F4", "Back to the dials"], "Use the sawn tubes too"),
  (["Dismiss", "Start cutting", "Mark sawn: F4", "Back to the dials"], "Set the job aside"),
]

test "wherever the page moves to, a double click or tap does and says just what one does" {
  set_time_limit(5m)
  (width, height, is_touch) = each((1280, 720, false), (390, 844, true))
  tab = open_tab("/")
  tab.resize(width, height)
  unlike = uncoverings.filter(((lead_up, button)) => {
    outcomes = [false, true].map(is_double => {
      tab.store(:local, "shelf", json.encode([Design { test_hertz: 900.00 }]))
      reload_with(tab, "design", "damaged")
      tab.scroll_by(css("html"), 0.0, -9000.0)
      for earlier in lead_up { tab.click(earlier) }
      match (is_touch, is_double) {
        (false, false) => tab.click(button)
        (false, true) => tab.double_click(button)
        (true, false) => tab.tap(button)
        (true, true) => double_tap(tab, button)
      }

      outcome(tab)
    })

    outcomes[0] != outcomes[1]
  })

  expect unlike.map(((_, button)) => button) == []
}

test "a double tap on any part of a dial turns it just as one tap does, though that moves the page" {
  set_time_limit(5m)
  (knob, has_notice) = (css("#size-dial svg"), each(false, true))
  tab = open_tab("/")
  tab.resize(each(390, 800), 1000)
  unlike = [(0.0, -40.0), (30.0, -15.0), (-35.0, 10.0)].filter(((x, y)) => {
    outcomes = [false, true].map(is_double => {
      reload_with(tab, "design", if has_notice { "damaged" } else { json.encode(Design {}) })
      box = tab.bounding_box(knob)
      tab.finger_down(knob, x, y)
      tab.finger_up()
      if is_double {
        tap_again(
          tab,
          box.x + box.width * (x + 50.0) / 100.0,
          box.y + box.height * (y + 50.0) / 100.0,
        )
      }

      outcome(tab)
    })

    outcomes[0] != outcomes[1]
  })

  expect unlike == []
}

test "a knob that's just been tapped can be tapped elsewhere, or dragged from there, at once" {
  set_time_limit(120s)
  tab = open_with(roomy)
  tab.resize(390, 844)
  knob = css("#size-dial svg")
  for (x, y, size) in [(0.0, -30.0, "18"), (21.0, -21.0, "24")] {
    tab.finger_down(knob, x, y)
    tab.finger_up()
    expect tab.value("Size") == size
  }

  tab.finger_down(knob, 21.0, -21.0)
  tab.finger_move(knob, 40.0, 0.0)
  expect tab.value("Size") == "30"
}

test "a knob that has come under the pointer can be turned after half a second" {
  set_time_limit(120s)
  tab = open_with(Design {})
  tab.resize(1280, 720)
  tab.store(:local, "shelf", `[{"kerf":3}]`)
  tab.click("Discard design 1")
  box = tab.bounding_box("Cancel")
  tab.click("Cancel")
  page = tab.bounding_box(css("html"))
  (gap, is_turned) = each((400ms, false), (600ms, true))
  wait(gap)
  tab.point_at(css("html"), box.x + box.width / 2.0 - page.x, box.y + box.height / 2.0 - page.y)
  tab.pointer_down()
  tab.pointer_up()
  expect (tab.stored(:local, "design") != json.encode(Design {})) == is_turned
}

test "a double click on a knob or its label leaves it the keys as one click does" {
  set_time_limit(120s)
  tab = open_with(roomy)
  tab.double_click(css("#size-dial {each("svg", "label")}"))
  expect tab.is_focused("Size")
}
