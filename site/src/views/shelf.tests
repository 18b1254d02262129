import json
import test_tabs { BrowserTab, css }
import ../helpers { fanfare, open_with, shelved_pipe }

with test_tabs

fn open_shelf() -> BrowserTab {
  tab = open_with(fanfare)
  kept = [Design { test_length: 333 }, Design { stock: [], mood: :solemn, count: 3 }]
  tab.store(:local, "shelf", json.encode(kept))
  tab
}

test "a design that's brought back changes places with the one on the bench" {
  tab = open_shelf()
  tab.click("Bring back design 2")
  expect tab.texts(css("#mood-dial strong")) == ["Solemn"]
  expect tab.has_text(css("#shelf li:last-child"), "Radiant, Major, 4 tubes")
  expect tab.texts(css("#shelf small")) == [
    "3,900 mm of pipe, of which 333 mm rings at 942.00 Hz",
    "2,000 mm of pipe, of which 400 mm rings at 880.00 Hz",
  ]
}

test "a design is discarded only once she's said yes" {
  tab = open_shelf()
  tab.click("Discard design 1")
  tab.click("Cancel")
  expect shelved_pipe(tab) == ["3,900", "0"]
  tab.click("Discard design 1")
  tab.click("Discard it")
  expect tab.texts(css("#shelf small")) == ["0 mm of pipe, of which 400 mm rings at 942.00 Hz"]
}

test "the shelf fits a phone" {
  tab = open_shelf()
  tab.resize(340, 700)
  expect not tab.overflows_horizontally(css("html"))
}
