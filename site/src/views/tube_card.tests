import test_tabs { BrowserTab, css }
import ../helpers {
  accounts, card, column, enter, one_long_piece, refusals, saw, size_thin_pipe, start_cutting,
  thin_pipe,
}
import ../rules/design { Design }

with test_tabs

test "a tube that's sawn as planned takes its pipe, and the others stay where they were" {
  set_time_limit(120s)
  tab = start_cutting()
  expect card(tab, 1) == ["It will be 657 mm. It rings at 349.2 Hz, in tune.", "Saw 657 mm from A."]
  tab.click("Mark sawn: F4")
  expect card(tab, 1) == ["It's 657 mm, from A. It rings at 349.2 Hz, in tune.", "It's right."]
  expect column(tab, "From") == ["A, sawn", "A", "A", "B", "B", "C"]
  expect accounts(tab)[..3] == [
    "A · 1,800 mm",
    "Sawn: 657 + 2 to the saw, 1,141 mm left",
    "To saw: 585 + 537 + 4 to the saw, 15 mm to spare",
  ]
  expect tab.texts(css("#cutting .sawn")) == ["F4"]
}

test "a tube that's cut long is measured and trimmed until it's right" {
  set_time_limit(120s)
  tab = start_cutting(Design { allowance: 6 })
  expect card(tab, 1) == ["It will be 657 mm. It rings at 349.2 Hz, in tune.", "Saw 663 mm from A."]
  tab.click("Mark sawn: F4")
  expect card(tab, 1)
    == ["It's 663 mm, from A. It rings at 342.9 Hz, 32¢ flat.", "Trim it to 657 mm."]
  enter(tab, "Measured pitch of F4", "953")
  expect refusals(tab) == [
    "That wasn't used. It's over half an octave from the 342.9 Hz that the test piece predicts, "
      + "so the tuner probably caught an overtone.",
  ]
  enter(tab, "Measured pitch of F4", "346")
  expect card(tab, 1) == [
    "It's 663 mm, from A, and measured 346.00 Hz at 663 mm. It rings at 346.0 Hz, 16¢ flat.",
    "Trim it to 660 mm.",
  ]
  expect refusals(tab) == [] and tab.value("Measured pitch of F4") == ""
  enter(tab, "Trimmed length of F4", "660")
  expect card(tab, 1) == [
    "It's 660 mm, from A, and measured 346.00 Hz at 663 mm. It rings at 349.2 Hz, in tune.",
    "It's right.",
  ]
  enter(tab, "Trimmed length of F4", "661")
  expect refusals(tab) == ["That wasn't used. It's 660 mm now, and trimming can't make it longer."]
  expect ["Saw at", "Length", "Hole"].map(it => column(tab, it)[0]) == ["done", "660 mm", "148 mm"]
  expect tab.texts(css("#unrolled .tube-length"))[0] == "660"
  expect accounts(tab)[1] == "Sawn: 663 + 2 to the saw, 1,135 mm left"
  expect column(tab, "Pitch")[..2] == ["349.2 Hz", "440.4 Hz"]
}

pub const measure_first =
  "It was sawn before the rest were sized. Measure its pitch before you trim it."

// F4 and A4 are sawn 6 mm long, and then the rest are sized from F4.
fn size_after_two_cuts() -> BrowserTab {
  tab = start_cutting(Design { ..one_long_piece, allowance: 6 })
  saw(tab, "F4", 663)
  saw(tab, "A4", 591)
  expect card(tab, 2)[1] == "Trim it to 585 mm."
  enter(tab, "Measured pitch of F4", "347.62")
  tab.click("Size the rest from this: F4")
  tab
}

test "a tube that was sawn before the rest were sized is to be measured, on paper too" {
  set_time_limit(120s)
  tab = size_after_two_cuts()
  asking: List<Text> = ["It's 591 mm, from A. It rings at 431.5 Hz, 34¢ flat.", measure_first]
  expect card(tab, 2) == asking
  tab.set_printing(true)
  expect card(tab, 2) == asking and column(tab, "Hole")[1] == "132 mm"
  tab.set_printing(false)
  tab.click("Undo")
  expect card(tab, 2)[1] == "Trim it to 585 mm."
}

test "a tube that's to be measured can be trimmed, and isn't then called right or too short" {
  set_time_limit(120s)
  tab = size_after_two_cuts()
  for length in [585, 580] {
    enter(tab, "Trimmed length of A4", "{length}")
    expect column(tab, "Length")[1] == "{length} mm" and card(tab, 2)[1] == measure_first
  }
}

test "sizing the rest again leaves advice only to the tubes that are measured" {
  set_time_limit(120s)
  tab = size_after_two_cuts()
  saw(tab, "C5", 546)
  expect card(tab, 3)[1] == "Trim it to 540 mm."
  enter(tab, "Measured pitch of A4", "437.5")
  expect card(tab, 2)[1] == "Trim it to 589 mm."
  tab.click("Size the rest from this: A4")
  expect card(tab, 3)[1] == measure_first and card(tab, 1)[1] == "Trim it to 661 mm."
}

pub const why_flat = "Its note needs a tube too short to hang, so it will ring flat."

test "a tube that's held at 80 mm says why it's flat, and isn't called right" {
  set_time_limit(120s)
  tab = start_cutting(thin_pipe)
  size_thin_pipe(tab)
  expect card(tab, 2)[1] == "Saw 85 mm from A."
  expect card(tab, 3)
    == ["It will be 80 mm. It rings at 375.0 Hz, 77¢ flat.", "Saw 80 mm from A. {why_flat}"]
  expect card(tab, 4)
    == ["It will be 80 mm. It rings at 375.0 Hz, 277¢ flat.", "Saw 80 mm from A. {why_flat}"]
  saw(tab, "A4", 80)
  expect card(tab, 4) == ["It's 80 mm, from A. It rings at 375.0 Hz, 277¢ flat.", why_flat]
  saw(tab, "G4", 86)
  expect card(tab, 3)[1] == "Trim it to 80 mm. {why_flat}"
}

test "a tube that's to be measured isn't said to stay flat until it has been" {
  set_time_limit(120s)
  tab = start_cutting(thin_pipe)
  size_thin_pipe(tab)
  saw(tab, "A4", 80)
  enter(tab, "Measured pitch of C4", "210")
  tab.click("Size the rest from this: C4")
  expect card(tab, 4)[1] == measure_first
  enter(tab, "Measured pitch of A4", "375")
  expect card(tab, 4)[1] == why_flat
}

test "a tube that needs pipe says that it will ring flat too" {
  set_time_limit(120s)
  tab = start_cutting(thin_pipe)
  size_thin_pipe(tab)
  saw(tab, "E4", 5889)
  expect [3, 4].all(number => card(tab, number)[1] == "Find more pipe, and saw 80 mm. {why_flat}")
  expect tab.is_visible("One more piece of 164 mm would give every tube a place.")
}
