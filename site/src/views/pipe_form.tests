import test_tabs { css }
import ../helpers { column, enter, fanfare, open_with }

with test_tabs

test "the table gives each tube's figures" {
  tab = open_with(fanfare)
  expect column(tab, "Tube") == ["1 · A4", "2 · C♯5", "3 · E5", "4 · A5"]
  expect column(tab, "From") == ["A", "A", "B", "B"]
  expect column(tab, "Length") == ["566 mm", "504 mm", "462 mm", "400 mm"]
  expect column(tab, "Hole") == ["127 mm", "113 mm", "103 mm", "90 mm"]
  expect column(tab, "Cord") == ["187 mm", "204 mm", "215 mm", "233 mm"]
  expect column(tab, "Pitch") == ["439.5 Hz", "554.3 Hz", "659.7 Hz", "880.0 Hz"]
  expect column(tab, "Tuning") == ["2¢ flat", "in tune", "1¢ sharp", "in tune"]
}

test "the test piece sets every length, and is kept after a reload" {
  tab = open_with(fanfare)
  enter(tab, "Test length", "300")
  enter(tab, "Test pitch", "445.5")
  tab.reload()
  expect tab.texts(css("#test-note")) == ["Hear the test piece: A4, 22¢ sharp"]
  expect column(tab, "Length") == ["302 mm", "269 mm", "247 mm", "213 mm"]
}

test "pieces are added, changed and removed" {
  tab = open_with(fanfare)
  enter(tab, "Length of another piece", "600")
  expect tab.value("Length of another piece") == ""
  enter(tab, "Length of piece B", "1400")
  tab.click("Remove piece A")
  expect (tab.value("Length of piece A"), tab.value("Length of piece B")) == ("1400", "600")
  expect column(tab, "From") == ["B", "A", "A", "A"]
}

test "a piece that isn't a length isn't added" {
  tab = open_with(fanfare)
  tab.type("Length of another piece", each("", "0", "-5", "12.5", "long", "12001"))
  tab.click("Add piece")
  expect tab.count(css(".piece")) == 2
}

test "a pitch that's out of range is turned down, with the reason" {
  tab = open_with(fanfare)
  tab.type("Test pitch", "0")
  tab.click("Test length")
  expect tab.screen().contains("The test pitch is in hertz, from 20 to 10,000.")
  expect tab.value("Test pitch") == "880.00"
  expect column(tab, "Length")[0] == "566 mm"
}

test "a thirteenth piece can't be added" {
  tab = open_with(design.Design { ..fanfare, stock: List.filled(11, PieceLength(700)) })
  enter(tab, "Length of another piece", "700")
  expect tab.count(css(".piece")) == 12 and not tab.is_visible("Add piece")
}
