import test_tabs { BrowserTab, css }
import ../helpers { column, enter, fanfare, open_with }

with test_tabs

// The first number under this name in the saved design.
fn saved_figure(tab: BrowserTab, name: Str) -> Text? {
  saved = try tab.stored(:local, "design")
  (try saved.cut_text("\"{name}\":").1).cut(',').0.replace("[", "")
}

test "the test piece sets every length, and is kept after a reload" {
  tab = open_with(fanfare)
  enter(tab, "Test length", "300")
  enter(tab, "Test pitch", "445.5")
  tab.reload()
  expect tab.texts(css("#test-note")) == ["Hear the test piece: A4, 22¢ sharp"]
  expect column(tab, "Length") == ["302 mm", "269 mm", "247 mm", "213 mm"]
}

test "pieces are added, changed and removed" {
  tab = open_with(fanfare)
  enter(tab, "Length of another piece", "600")
  expect tab.value("Length of another piece") == ""
  enter(tab, "Length of piece B", "1400")
  tab.click("Remove piece A")
  expect (tab.value("Length of piece A"), tab.value("Length of piece B")) == ("1400", "600")
  expect column(tab, "From") == ["B", "A", "A", "A"]
}

test "a piece that isn't a length isn't added" {
  tab = open_with(fanfare)
  tab.type("Length of another piece", each("", "0", "-5", "12.5", "long", "12001"))
  tab.click("Add piece")
  expect tab.count(css(".piece")) == 2
}

test "a pitch that's out of range is turned down, with the reason" {
  tab = open_with(fanfare)
  tab.type("Test pitch", "0")
  tab.click("Test length")
  expect tab.screen().contains("The test pitch is in hertz, from 20 to 10,000.")
  expect tab.value("Test pitch") == "880.00"
  expect column(tab, "Length")[0] == "566 mm"
}

test "each field saves both ends of its range as they're typed, and turns down what's beyond" {
  set_time_limit(120s)
  (field, name, ends, beyond, range) = each(
    ("Length of piece A", "stock", ["1", "12000"], ["0", "12001"], "1 to 12,000"),
    ("Test length", "test_length", ["50", "3000"], ["49", "3001"], "50 to 3,000"),
    ("Test pitch", "test_hertz", ["20.00", "10000.00"], ["19.99", "10000.01"], "20 to 10,000"),
    ("Outside diameter", "diameter", ["5", "100"], ["4", "101"], "5 to 100"),
    ("Saw loss per cut", "kerf", ["0", "20"], ["-1", "21"], "0 to 20"),
    ("Cut long by", "allowance", ["0", "20"], ["-1", "21"], "0 to 20"),
  )

  tab = open_with(fanfare)
  for typed in ends {
    enter(tab, field, typed)
    expect saved_figure(tab, name) == typed
  }

  for typed in beyond {
    enter(tab, field, typed)
    expect saved_figure(tab, name) == ends[1]
  }

  expect tab.screen().contains("from {range}.")
}

test "a saw loss with a fraction is turned down, and never rounded down" {
  tab = open_with(fanfare)
  enter(tab, "Saw loss per cut", each("3.4", "3,4"))
  expect saved_figure(tab, "kerf") == "2" and tab.screen().contains("Round it up.")
}

test "a thirteenth piece can't be added" {
  tab = open_with(design.Design { ..fanfare, stock: List.filled(11, PieceLength(700)) })
  enter(tab, "Length of another piece", "700")
  expect tab.count(css(".piece")) == 12 and not tab.is_visible("Add piece")
}
