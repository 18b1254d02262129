import test_tabs { BrowserTab, css, wait }
import ./helpers { enter, fanfare, open_with, saw, start_cutting }
import ./rules/design { Design }

with test_tabs

fn is_swaying(tab: BrowserTab) -> Bool {
  before = tab.bounding_box(css("#striker")).x
  wait(500ms)
  (tab.bounding_box(css("#striker")).x - before).abs() > 0.1
}

fn drawn_lengths(tab: BrowserTab) -> List<F64> {
  tab.bounding_boxes(css(".scene .tube path[fill]")).map(box => box.height)
}

test "the chime sways until the breeze is turned off" {
  tab = open_with(fanfare)
  tab.set_frame_rate(10)
  wait(2s)
  expect is_swaying(tab)
  tab.type("Breeze", "0")
  wait(20s)
  expect not is_swaying(tab)
}

test "the picture regrows as the dials are turned, and keeps the tubes in proportion" {
  tab = open_with(Design { ..fanfare, stock: [9000] })
  tab.set_frame_rate(10)
  tab.type("Breeze", "0")
  wait(2s)
  longest = drawn_lengths(tab).max() else 0.0
  expect (longest / (drawn_lengths(tab).min() else 0.0)).is_near(566.0 / 400.0, 0.02)
  tab.type("Size", "36")
  tab.type("Tubes", "8")
  wait(2s)
  expect drawn_lengths(tab).size == 8 and (drawn_lengths(tab).max() else 0.0) > 1.3 * longest
}

test "the sky follows the mood" {
  tab = open_with(fanfare)
  tab.type("Mood", "1")
  expect tab.count(css(".scene.mood-solemn")) == 1
}

test "a sweep of the pointer sets the striker swinging" {
  tab = open_with(fanfare)
  tab.type("Breeze", "0")
  wait(2s)
  expect not is_swaying(tab)
  tab.point_at(css(".foreground"), -180.0, 200.0)
  tab.point_at(css(".foreground"), 180.0, 200.0)
  expect is_swaying(tab)
}

test "the air starts still for someone who wants less motion" {
  tab = test_tabs.open_blank_tab()
  tab.set_reduced_motion(true)
  tab.visit("/")
  expect tab.is_visible("Still")
}

test "a sawn tube is drawn at its present length" {
  set_time_limit(120s)
  tab = start_cutting(Design { ..fanfare, stock: [9000] })
  tab.set_frame_rate(10)
  tab.type("Breeze", "0")
  saw(tab, "E5", 800)
  wait(2s)
  lengths = drawn_lengths(tab).sorted()
  expect (lengths[3] / lengths[0]).is_near(800.0 / 400.0, 0.03)
}

test "a resized tube is drawn at its new length" {
  set_time_limit(120s)
  tab = start_cutting(Design { ..fanfare, stock: [9000] })
  tab.set_frame_rate(10)
  tab.type("Breeze", "0")
  tab.click("Mark sawn: A5")
  enter(tab, "Measured pitch of A5", "1200")
  tab.click("Size the rest from this: A5")
  wait(2s)
  lengths = drawn_lengths(tab).sorted()
  expect (lengths[3] / lengths[0]).is_near(661.0 / 400.0, 0.03)
}
