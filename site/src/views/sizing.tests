// Size the rest from this, which changes the cards, the verdict and both plans.
import test_tabs { BrowserTab, css }
import ../helpers {
  accounts, card, column, enter, from_f4, one_long_piece, refusals, size_from_f4, sizing,
  start_cutting,
}
import ../rules/design { Design }

with test_tabs

fn sizing_buttons(tab: BrowserTab) -> Int {
  tab.count(css("button", text: "Size the rest from this"))
}

test "a measured tube sizes the rest, but only when its button is pressed" {
  set_time_limit(120s)
  tab = start_cutting(one_long_piece)
  tab.click("Mark sawn: F4")
  expect sizing_buttons(tab) == 0
  enter(tab, "Measured pitch of F4", "354")
  expect sizing_buttons(tab) == 1 and sizing(tab) == [] and column(tab, "Length")[1] == "585 mm"
  tab.click("Size the rest from this: F4")
  expect column(tab, "Length") == ["657 mm", "589 mm", "540 mm", "510 mm", "468 mm", "441 mm"]
  expect accounts(tab)[2]
    == "To saw: 589 + 540 + 510 + 468 + 441 + 10 to the saw, 2,783 mm to spare"
  expect card(tab, 2)
    == ["It will be 589 mm. It rings at 440.5 Hz, 2¢ sharp.", "Saw 589 mm from A."]
  expect column(tab, "Hole")[1] == "132 mm"
  expect Set.of(tab.texts(css("#unrolled .tube-length")))
    == Set.of<Text>(["657", "589", "540", "510", "468", "441"])
  expect sizing(tab) == [from_f4]
  expect tab.texts(css("#last-entry")) == ["Last entry: the rest sized from F4."]
}

test "a trimmed tube sizes the rest by the length that it had, and they're still cut long" {
  set_time_limit(120s)
  tab = start_cutting(Design { ..one_long_piece, allowance: 6 })
  tab.click("Mark sawn: F4")
  enter(tab, "Measured pitch of F4", "339")
  enter(tab, "Trimmed length of F4", "653")
  tab.click("Size the rest from this: F4")
  expect sizing(tab) == ["The rest are sized from F4, at 663 mm and 339.00 Hz."]
  expect card(tab, 2) == ["It will be 582 mm. It rings at 439.9 Hz, in tune.", "Saw 588 mm from A."]
  expect ["Saw at", "Length"].map(it => column(tab, it)[5]) == ["442 mm", "436 mm"]
}

test "a tube that's sawn afterward goes by the measurement in use, until it's measured" {
  set_time_limit(120s)
  tab = start_cutting(one_long_piece)
  size_from_f4(tab)
  tab.click("Mark sawn: A4")
  expect card(tab, 2) == ["It's 589 mm, from A. It rings at 440.5 Hz, 2¢ sharp.", "It's right."]
  enter(tab, "Measured pitch of A4", "618")
  expect refusals(tab) == [
    "That wasn't used. It's over half an octave from the 434.4 Hz that the test piece predicts, "
      + "so the tuner probably caught an overtone.",
  ]
  expect sizing_buttons(tab) == 1
  enter(tab, "Measured pitch of A4", "437")
  expect card(tab, 2)[1] == "Trim it to 587 mm." and column(tab, "Length")[2] == "540 mm"
  tab.click("Size the rest from this: A4")
  expect column(tab, "Length") == ["657 mm", "589 mm", "538 mm", "508 mm", "466 mm", "440 mm"]
  expect sizing(tab) == ["The rest are sized from A4, at 589 mm and 437.00 Hz."]
}

test "the measurement stays in use when its tube is measured again, and then scrapped" {
  set_time_limit(120s)
  tab = start_cutting(one_long_piece)
  size_from_f4(tab)
  enter(tab, "Measured pitch of F4", "352")
  expect column(tab, "Length")[1] == "589 mm" and sizing(tab) == [from_f4]
  tab.click("Scrap F4")
  expect tab.texts(css(".sums b"))[1..] == ["B · 657 mm"]
  expect card(tab, 1)
    == ["It will be 661 mm. It rings at 349.7 Hz, 2¢ sharp.", "Saw 661 mm from A."]
  expect sizing(tab) == [from_f4] and sizing_buttons(tab) == 0
}
