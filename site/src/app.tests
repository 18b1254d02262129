import test_tabs { BrowserTab, css, open_tab }
import ./helpers {
  card, column, enter, fanfare, one_long_piece, open_with, saw, size_from_f4, start_cutting,
  tune_f4,
}
import ./rules/design { Design }

with test_tabs

test "a first visit shows a chime that fits" {
  tab = open_tab("/")
  expect column(tab, "Tube") == ["1 · F4", "2 · A4", "3 · C5", "4 · D5", "5 · F5", "6 · G5"]
  expect tab.is_visible("All 6 tubes fit your pipe, just as you dialed them.")
}

test "README.md's example goes as it says" {
  set_time_limit(120s)
  tab = open_tab("/")
  tab.click("Remove piece C")
  enter(tab, "Length of piece A", "2000")
  enter(tab, "Length of piece B", "1500")
  enter(tab, "Test pitch", "880")
  enter(tab, "Cut long by", "5")
  tab.click("Hear it in the breeze")
  expect column(tab, "Tube") == ["1 · F4", "2 · A4", "3 · C5", "4 · D5", "5 · F5", "6 · G5"]
  expect column(tab, "From") == ["A", "A", "A", "B", "B", "B"]
  expect column(tab, "Saw at") == ["640 mm", "571 mm", "524 mm", "495 mm", "454 mm", "429 mm"]
  expect column(tab, "Length") == ["635 mm", "566 mm", "519 mm", "490 mm", "449 mm", "424 mm"]

  tab.click("Start cutting")
  tab.click("Mark sawn: F4")
  expect card(tab, 1)[1] == "Trim it to 635 mm."
  enter(tab, "Measured pitch of F4", "346")
  expect card(tab, 1)[1] == "Trim it to 637 mm."
  enter(tab, "Trimmed length of F4", "637")
  expect card(tab, 1)[0].ends_with("It rings at 349.3 Hz, in tune.")
  expect card(tab, 1)[1] == "It's right."
  tab.click("Size the rest from this: F4")
  expect column(tab, "Length") == ["637 mm", "568 mm", "520 mm", "491 mm", "450 mm", "425 mm"]
}

test "a printout has the plans and what they were made from, and no controls" {
  tab = open_with(fanfare)
  expect tab.is_visible("Your pipe") and tab.is_visible("Hear it in the breeze")
  tab.set_printing(true)
  expect not tab.is_visible("Your pipe") and not tab.is_visible("Hear it in the breeze")
  expect tab.is_visible("Cutting plan") and tab.is_visible("Hanging plan")
  expect tab.texts(css(".print-only")) == [
    "Radiant, Major. Aluminum pipe, 20 mm across, of which 400 mm rings at 880.00 Hz. "
      + "Each cut loses 2 mm.",
  ]
}

test "the largest chime fits a phone" {
  tab = open_with(Design { stock: [12_000, 50], size: 36, count: 8, allowance: each(0, 20) })
  tab.resize(340, 700)
  expect not tab.overflows_horizontally(css("html"))
  tab.resize(375, 700)
  expect not tab.overflows_horizontally(css(".tubes"))
}

test "random use never breaks the page" {
  set_time_limit(120s)
  tab = open_tab("/")
  tab.set_frame_rate(2)
  tab.run_random_steps(60)
}

test "a job's printout says what's sawn and right, and what's still to saw, and has no controls" {
  set_time_limit(120s)
  tab = open_tab("/")
  tune_f4(tab)
  controls = ["Undo", "Back to the dials", "Scrap F4", "Mark sawn: A4", "Hear F4"]
  expect controls.all(it => tab.is_visible(it))
  tab.set_printing(true)
  expect not controls.any(it => tab.is_visible(it))
  expect tab.texts(css("#job .badge")) == ["Sawn", "To saw", "To saw", "To saw", "To saw", "To saw"]
  expect tab.is_visible("It's right.") and tab.is_visible("Saw 591 mm from A.")
  expect tab.is_visible("Sawn: 663 + 2 to the saw, 1,135 mm left")
  expect tab.texts(css(".print-only"))[0].ends_with("Each tube is cut long by 6 mm, to be trimmed.")
}

test "a printout has the resized lengths and the measurement in use, and not its button" {
  set_time_limit(120s)
  tab = start_cutting(one_long_piece)
  size_from_f4(tab)
  tab.set_printing(true)
  expect column(tab, "Length") == ["657 mm", "589 mm", "540 mm", "510 mm", "468 mm", "441 mm"]
  expect tab.is_visible("Saw 589 mm from A.")
  expect tab.is_visible("The rest are sized from F4, at 657 mm and 354.00 Hz.")
  expect not tab.is_visible("Size the rest from this: F4")
}

fn fits_phone(tab: BrowserTab) -> Bool {
  boxes = tab.bounding_boxes(css("#job :is(.input, label, select, button, .state, .advice)"))
  boxes.all(box => box.x >= 0.0 and box.width >= 24.0 and box.x + box.width <= 375.0)
    and not ["html", ".tubes", "#job li"].any(it => tab.overflows_horizontally(css(it)))
}

test "on a phone, every entry can be made and every tube's advice read, with no sideways scrolling" {
  set_time_limit(120s)
  tab = open_tab("/")
  tab.resize(375, 700)
  tune_f4(tab)
  expect card(tab, 1)[1] == "It's right." and fits_phone(tab)
  tab.type("Piece for A4", "C · 900 mm left")
  saw(tab, "A4", 899)
  expect fits_phone(tab)
  saw(tab, "A4", 898)
  tab.click("Scrap F4")
  enter(tab, "Length of another piece", "500")
  expect tab.count(css(".piece")) == 5 and fits_phone(tab)
  tab.click("Undo")
  tab.click("Back to the dials")
  expect fits_phone(tab)
  tab.click("Set the job aside")
  expect tab.is_visible("Bring back design 1") and not tab.overflows_horizontally(css("html"))
}

test "on a phone, the rest can be sized with no sideways scrolling" {
  set_time_limit(120s)
  tab = start_cutting(one_long_piece)
  tab.resize(375, 700)
  size_from_f4(tab)
  expect card(tab, 2)[1] == "Saw 589 mm from A." and fits_phone(tab)
}

test "a job with the longest and the shortest tubes fits a phone" {
  set_time_limit(120s)
  tab = start_cutting(Design { stock: [12_000, 900], size: 35, count: 8, allowance: 20 })
  tab.resize(375, 700)
  saw(tab, "D♯3", 80)
  saw(tab, "C♯3", 11_900)
  expect column(tab, "From").has("needs pipe") and fits_phone(tab)
}

test "random use never breaks a job" {
  set_time_limit(120s)
  tab = open_tab("/")
  tab.set_frame_rate(2)
  tune_f4(tab)
  tab.run_random_steps(60)
}
