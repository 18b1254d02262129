import json
import test_tabs { BrowserTab, css, open_tab }
import ../helpers { accounts, card, column, enter, saw, start_cutting }
import ../rules/design { Design }

with test_tabs

fn refusals(tab: BrowserTab) -> List<Text> { tab.texts(css("#job [role=alert]")) }

test "a tube that's sawn as planned takes its pipe, and the others stay where they were" {
  tab = start_cutting()
  expect card(tab, 1) == ["It will be 657 mm. It rings at 349.2 Hz, in tune.", "Saw 657 mm from A."]
  tab.click("Mark sawn: F4")
  expect card(tab, 1) == ["It's 657 mm, from A. It rings at 349.2 Hz, in tune.", "It's right."]
  expect column(tab, "From") == ["A, sawn", "A", "A", "B", "B", "C"]
  expect accounts(tab)[..3] == [
    "A · 1,800 mm",
    "Sawn: 657 + 2 to the saw, 1,141 mm left",
    "To saw: 585 + 537 + 4 to the saw, 15 mm to spare",
  ]
  expect tab.texts(css("#cutting .sawn")) == ["F4"]
  expect tab.texts(css("#verdict")) == ["1 of 6 tubes sawn."]
}

test "a cut is refused with the reason, or taken to its piece's last millimeter" {
  tab = start_cutting()
  tab.click("Mark sawn: F4")
  tab.type("Piece for A4", "C · 900 mm left")
  saw(tab, "A4", 899)
  expect refusals(tab)
    == ["That wasn't used. C has 900 mm left, which can't give that and the saw loss."]
  saw(tab, "A4", 79)
  expect refusals(tab) == ["That wasn't used. A tube under 80 mm is too short to hang."]
  enter(tab, "Sawn length of A4", "585.5")
  expect refusals(tab) == ["That wasn't used. A length is in whole millimeters."]
  saw(tab, "A4", 898)
  expect refusals(tab) == []
  expect accounts(tab).last() == "Sawn: 898 + 2 to the saw, 0 mm left"
  expect card(tab, 2)
    == ["It's 898 mm, from C. It rings at 186.9 Hz, 1482¢ flat.", "Trim it to 585 mm."]

  // G5 was to come from C, and its form follows it to A.
  expect card(tab, 6)[1] == "Saw 438 mm from A."
  tab.click("Mark sawn: G5")
  expect column(tab, "From") == ["A, sawn", "C, sawn", "A", "B", "B", "A, sawn"]
}

test "two tabs keep each other's cuts" {
  (first, second) = (start_cutting(), open_tab("/"))
  first.type("Sawn length of F4", "660")
  second.type("Sawn length of G5", "440")
  first.click("Mark sawn: F4")
  second.click("Mark sawn: G5")
  expect accounts(first) == accounts(second)
  expect [1, 6].map(number => column(first, "Length")[number - 1]) == ["660 mm", "440 mm"]
}

test "a tab can't saw pipe, or a tube, that another has used without its hearing" {
  (used, reason) = each(
    (Entry.sawn(69, 1, 1000), "B has 198 mm left, which can't give that and the saw loss."),
    (Entry.sawn(74, 0, 507), "The job has changed in another tab."),
  )

  tab = start_cutting()
  var unheard = Design {}
  unheard.start_cutting()
  unheard.enter(used)
  tab.store(:local, "design", json.encode(unheard), is_heard: false)
  tab.click("Mark sawn: D5")
  expect tab.stored(:local, "design") == json.encode(unheard)
  expect refusals(tab) == ["That wasn't used. {reason}"]
}
