import test_tabs { BrowserTab, css }
import ../helpers { fanfare, open_with }

with test_tabs

fn number(tab: BrowserTab, selector: Str, name: Str) -> F64 {
  tab.attribute(css(selector), name)?.to_float() else panic("no {name}")
}

test "the wooden parts are sized for four tubes of 20 mm" {
  // At 43 mm the gap between tubes is 40.8, which the striker covers with 3 to spare.
  expect open_with(fanfare).texts(css("#hanging dd"))
    == ["136 mm", "43 mm", "61 mm", "44 mm", "383 mm", "696 mm", "64 × 129 mm", "825 mm"]
}

test "from above, the second tube faces the first, and the third is on the right" {
  tab = open_with(fanfare)
  expect tab.texts(css("#from-above .note")) == ["A4", "C♯5", "E5", "A5"]

  // The disc, the ring and the striker are the first three circles. 43 mm is 63.2 units.
  expect [4, 5, 6, 7].map(n => number(tab, "#from-above circle:nth-of-type({n})", "cx"))
    == [0.0, 0.0, 63.2, -63.2]
  expect [4, 5, 6, 7].map(n => number(tab, "#from-above circle:nth-of-type({n})", "cy"))
    == [-63.2, 63.2, 0.0, 0.0]
  expect tab.attribute(css("#from-above .note", text: "E5"), "x") == "120"
  expect tab.attribute(css("#from-above .note", text: "C♯5"), "y") == "120"
  expect number(tab, "#from-above .striker", "r") == 32.4
}

test "unrolled, the tubes are in their order around the ring, at their heights" {
  tab = open_with(fanfare)
  expect tab.texts(css("#unrolled .note")) == ["A4", "E5", "C♯5", "A5"]
  expect tab.texts(css("#unrolled .tube-length")) == ["566", "462", "504", "400"]
  expect tab.texts(css("#unrolled .cord-length")) == ["187", "215", "204", "233"]
  expect tab.texts(css("#unrolled .level")) == ["striker", "383", "sail", "696"]
  expect number(tab, "#unrolled > line:first-of-type", "y1") == 154.1
  expect number(tab, "#unrolled g:last-of-type .tube", "y") == 57.5
  expect number(tab, "#unrolled g:last-of-type .tube", "height") == 160.9
  expect number(tab, "#unrolled g:last-of-type .hole", "cy") == 93.7
}
