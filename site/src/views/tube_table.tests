import test_tabs
import ../helpers { column, fanfare, open_with }

with test_tabs

test "the table gives each tube's figures" {
  tab = open_with(fanfare)
  expect column(tab, "Tube") == ["1 · A4", "2 · C♯5", "3 · E5", "4 · A5"]
  expect column(tab, "From") == ["A", "A", "B", "B"]
  expect column(tab, "Length") == ["566 mm", "504 mm", "462 mm", "400 mm"]
  expect column(tab, "Hole") == ["127 mm", "113 mm", "103 mm", "90 mm"]
  expect column(tab, "Cord") == ["187 mm", "204 mm", "215 mm", "233 mm"]
  expect column(tab, "Pitch") == ["439.5 Hz", "554.3 Hz", "659.7 Hz", "880.0 Hz"]
  expect column(tab, "Tuning") == ["2¢ flat", "in tune", "1¢ sharp", "in tune"]
}
