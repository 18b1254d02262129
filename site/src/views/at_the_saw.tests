import json
import test_tabs { BrowserTab, css, open_tab }
import ../helpers { column, enter, start_cutting }
import ../rules/design { Design }

with test_tabs

test "Start cutting locks all that the notes and the cuts depend on, and nothing else" {
  locked = [
    "Mood", "Size", "Tubes", "Hijaz", "Test length", "Test pitch", "Saw loss per cut",
    "Cut long by", "Length of piece A", "Remove piece A",
  ]

  free = ["Breeze", "Metal", "Outside diameter", "Length of another piece"]
  tab = open_tab("/")
  expect not locked.any(it => tab.is_disabled(it))
  tab.click("Start cutting")
  tab.reload()
  expect locked.all(it => tab.is_disabled(it)) and not free.any(it => tab.is_disabled(it))
  tab.type("Metal", "Copper")
  enter(tab, "Outside diameter", "30")
  expect (tab.value("Metal"), tab.value("Outside diameter")) == ("copper", "30")
  tab.click("Go to the saw")
  expect tab.is_focused(css("#job"))
}

test "neither pointer nor keys turn a locked dial" {
  tab = start_cutting()
  before = tab.stored(:local, "design")
  tab.point_at(css("#mood-dial svg"), 40.0, 0.0)
  tab.pointer_down()
  tab.point_at(css("#mood-dial svg"), -40.0, 0.0)
  tab.pointer_up()
  tab.press("right")
  expect tab.texts(css("#mood-dial strong")) == ["Serene"]
    and tab.stored(:local, "design") == before
}

test "a tab that hasn't heard of the job can't change its notes or its pieces" {
  tab = open_tab("/")
  var started = Design {}
  started.start_cutting()
  tab.store(:local, "design", json.encode(started), is_heard: false)
  tab.click(each("Hijaz", "Remove piece A"))
  expect tab.stored(:local, "design") == json.encode(started)
}

test "a piece that's added during a job is an entry, and Undo takes it back" {
  tab = start_cutting()
  expect tab.is_disabled("Undo")
  enter(tab, "Length of another piece", "350")
  enter(tab, "Length of another piece", "275")
  expect tab.value("Length of piece E") == "275" and tab.is_disabled("Length of piece E")
  tab.double_click("Undo")
  expect tab.texts(css("#last-entry")) == ["Last entry: a piece of 350 mm added."]
  expect tab.texts(css(".sums b"))[2..] == ["C · 900 mm", "D · 350 mm"]
}

test "a job takes no thirteenth piece" {
  tab = start_cutting(Design { stock: List.filled(11, design.PieceLength(700)) })
  enter(tab, "Length of another piece", "700")
  expect tab.count(css(".piece")) == 12 and not tab.is_visible("Add piece")
}
