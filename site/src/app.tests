import json
import test_tabs { BrowserTab, css, open_tab }
import ./helpers { column, enter, fanfare, open_with }
import ./rules/design { Design }

with test_tabs

test "a first visit shows a chime that fits" {
  tab = open_tab("/")
  expect column(tab, "Tube") == ["1 · F4", "2 · A4", "3 · C5", "4 · D5", "5 · F5", "6 · G5"]
  expect tab.is_visible("All 6 tubes fit your pipe, just as you dialed them.")
}

test "a printout has the plans and what they were made from, and no controls" {
  tab = open_with(fanfare)
  expect tab.is_visible("Your pipe") and tab.is_visible("Hear it in the breeze")
  tab.set_printing(true)
  expect not tab.is_visible("Your pipe") and not tab.is_visible("Hear it in the breeze")
  expect tab.is_visible("Cutting plan") and tab.is_visible("Hanging plan")
  expect tab.texts(css(".print-only")) == [
    "Radiant, Major. Aluminum pipe, 20 mm across, of which 400 mm rings at 880.00 Hz. "
      + "Each cut loses 2 mm.",
  ]
}

test "two tabs keep each other's changes" {
  (first, second) = (open_with(fanfare), open_tab("/"))
  first.type("Length of another piece", "350")
  second.click("Remove piece A")
  first.click("Add piece")
  enter(second, "Saw loss per cut", "1")
  expect second.texts(css(".sums b")) == ["A · 900 mm", "B · 350 mm"]
  expect column(first, "Length") == column(second, "Length")
}

// This shows every button: the set has to move up, a length is typed, and two designs are set
// aside.
fn fill_page(tab: BrowserTab) {
  tab.store(:local, "design", json.encode(Design { ..fanfare, stock: [700, 600, 500] }))
  tab.store(:local, "shelf", json.encode([fanfare, Design { kerf: 3 }]))
  tab.reload()
  tab.type("Length of another piece", "350")
}

fn saved_after(tab: BrowserTab, press: fn()) -> (Text?, Text?) {
  fill_page(tab)
  press()
  (tab.stored(:local, "design"), tab.stored(:local, "shelf"))
}

test "a double click on any button saves just what one click does" {
  set_time_limit(5m)
  tab = open_tab("/")
  fill_page(tab)

  // `screen` writes each button as "[Major]" or "[Major, on]".
  buttons =
    tab.screen().split('[').list()[1..].map(part => Text(part.cut(']').0.replace(", on", "")))
  expect buttons.has("Add it") and buttons.has("Bring back design 2")
  unlike = buttons.filter(button => {
    saved_after(tab, () => tab.double_click(button)) != saved_after(tab, () => tab.click(button))
  })

  expect unlike == []
}

test "the largest chime fits a phone" {
  tab = open_with(Design { stock: [12_000, 50], size: 36, count: 8, allowance: each(0, 20) })
  tab.resize(340, 700)
  expect not tab.overflows_horizontally(css("html"))
  tab.resize(375, 700)
  expect not tab.overflows_horizontally(css(".tubes"))
}

test "random use never breaks the page" {
  set_time_limit(120s)
  tab = open_tab("/")
  tab.set_frame_rate(2)
  tab.run_random_steps(60)
}
