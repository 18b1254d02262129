import test_tabs { BrowserTab, css }
import ../helpers { column, dial, open_with, roomy }
import ../rules/design { Design }
import ../rules/music { Mood }

with test_tabs

// The middle of a dial is at (0, 0), and its edge is 50 away.
fn point(tab: BrowserTab, x: F64, y: F64) { tab.point_at(css("#size-dial svg"), x, y) }

test "each dial, and the scale, regrows the chime" {
  tab = open_with(roomy)
  tab.type("Mood", "5")
  expect column(tab, "Tube") == ["1 · A4", "2 · B4", "3 · C♯5", "4 · D5"]
  tab.click("Minor")
  tab.type("Tubes", "3")
  tab.type("Size", "3")
  expect column(tab, "Tube") == ["1 · A5", "2 · B5", "3 · D6"]
  expect tab.texts(css(".dial strong"))[..3] == ["Playful", "400 mm", "3"]
  expect tab.texts(css(".dial small"))[..3] == ["a quick run", "down to A5", "all fit"]
  expect tab.texts(css(".scales [aria-pressed=true]")) == ["Minor"]
}

test "a knob follows a drag, stops at its end, and stays once it's let go" {
  tab = open_with(roomy)
  point(tab, 0.0, -40.0)
  expect tab.value("Size") == "15"
  tab.pointer_down()
  expect tab.value("Size") == "18"
  point(tab, 40.0, 0.0)
  expect tab.value("Size") == "30"
  point(tab, 10.0, 40.0)
  point(tab, -10.0, 40.0)
  expect tab.value("Size") == "36"
  tab.pointer_up()
  point(tab, 40.0, 0.0)
  expect tab.value("Size") == "36"
  expect tab.is_focused("Size")
}

test "a press on a knob's middle doesn't turn it" {
  tab = open_with(roomy)
  point(tab, -2.0, 2.0)
  tab.pointer_down()
  tab.pointer_up()
  expect tab.value("Size") == "15"
}

test "a drag straight across a knob turns it too" {
  tab = open_with(roomy)
  point(tab, -30.0, 0.0)
  tab.pointer_down()
  point(tab, 30.0, 0.0)
  expect tab.value("Size") == "30"
}

test "a knob is let go when a touch is interrupted" {
  tab = open_with(roomy)
  tab.finger_down(css("#size-dial svg"), 30.0, 0.0)
  tab.cancel_touch()
  point(tab, 0.0, -30.0)
  expect tab.value("Size") == "30"
}

fn lengths_in(tab: BrowserTab, mood: Mood) -> List<Text> {
  tab.type("Mood", "{Int(mood)}")
  column(tab, "Length")
}

test "turning from one mood to another gives another chime" {
  (chosen, first, second) = each(
    (Design {}, Mood.solemn, Mood.radiant),
    (Design { scale: :minor_pentatonic }, Mood.haunted, Mood.playful),
    (Design { stock: [12_000], count: 8 }, Mood.serene, Mood.playful),
  )

  tab = open_with(chosen)
  expect lengths_in(tab, first) != lengths_in(tab, second)
}

test "the Size dial of a set that's moved reads its longest tube, and says what she dialed" {
  tab = open_with(Design { stock: [1500] })
  expect column(tab, "Length") == ["301 mm", "268 mm", "246 mm", "232 mm", "213 mm", "201 mm"]
  expect dial(tab, "size") == ["301 mm", "you dialed 657 mm"]
}

fn longest_tube(chosen: Design) -> Text? {
  mm(try (try chosen.grow()).tubes.map(tube => tube.length).max())
}

test "the Size dial reads the plan's longest tube, or with no plan the one that she dialed" {
  set_time_limit(120s)
  chosen = Design { stock: each([], [800], [1500], [3900]), size: each(0, 19, 36) }
  dialed = longest_tube(Design { ..chosen, stock: [12_000] }) else panic("that's plenty of pipe")
  tab = open_with(chosen)
  [large, small] = dial(tab, "size") else panic("a dial has two lines")
  expect large == (longest_tube(chosen) else dialed)
  expect if large == dialed { small.starts_with("down to") } else { small == "you dialed {dialed}" }
  expect tab.attribute("Size", "aria-valuetext") == "{large}, {small}"
}

test "the Tubes dial of a set that lost notes reads the plan's count, and says what she dialed" {
  tab = open_with(Design { stock: [900] })
  expect column(tab, "Tube") == ["1 · D7", "2 · F♯7", "3 · A7", "4 · B7"]
  expect dial(tab, "count") == ["4", "you dialed 6"] and tab.value("Tubes") == "6"
  tab.click("Remove piece A")
  expect dial(tab, "count") == ["6", "no set fits"]
}
