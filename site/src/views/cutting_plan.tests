import test_tabs { BrowserTab, css }
import ../helpers { column, enter, fanfare, open_with }
import ../rules/design { Design }

with test_tabs

fn width(tab: BrowserTab, selector: Str) -> Text {
  tab.attribute(css("#cutting {selector}"), "style") else "none"
}

test "each piece's cuts, saw loss and offcut add up to it" {
  tab = open_with(fanfare)
  enter(tab, "Length of another piece", "275")
  enter(tab, "Saw loss per cut", "3")
  expect tab.texts(css(".sums b")) == ["A · 1,100 mm", "B · 900 mm", "C · 275 mm"]
  expect tab.texts(css(".sums span")) == [
    "566 + 504 + 6 to the saw, 24 mm left",
    "462 + 400 + 6 to the saw, 32 mm left",
    "not needed",
  ]
}

test "a wide saw is charged in full, to the last millimeter of a piece" {
  kerf = each(5, 20)
  whole = 566 + 504 + 462 + 400 + 4 * kerf
  tab = open_with(Design { ..fanfare, stock: [whole] })
  enter(tab, "Saw loss per cut", "{kerf}")
  expect tab.texts(css(".sums span"))
    == ["566 + 504 + 462 + 400 + {4 * kerf} to the saw, 0 mm left"]
  enter(tab, "Length of piece A", "{whole - 1}")
  expect tab.texts(css(".sums span"))
    == ["550 + 490 + 449 + 389 + {4 * kerf} to the saw, 53 mm left"]
}

test "the pieces and their cuts are drawn to scale" {
  tab = open_with(fanfare)
  expect tab.texts(css("#cutting li:nth-child(2) .cut")) == ["E5", "A5"]
  expect width(tab, "li:nth-child(2) .bar").contains(" 81.82%")
  expect width(tab, "li:nth-child(2) .cut:first-child").contains(" 51.33%")
  expect width(tab, "li:nth-child(2) .kerf:last-child").contains(" 0.22%")
}

// A label that stays inside its own tube's part of the bar is whole, and can't touch another.
fn is_any_label_too_wide(tab: BrowserTab) -> Bool { tab.overflows_horizontally(css(".cut")) }

test "a piece that's far longer than its tubes has no clipped labels" {
  (whole, left) = each((6000, "3,401"), (12_000, "9,401"))
  tab = open_with(Design { stock: [whole], count: 8, size: 2 })
  expect tab.texts(css(".sums span"))
    == ["402 + 380 + 358 + 328 + 310 + 284 + 268 + 253 + 16 to the saw, {left} mm left"]
  for (window, is_printing) in [(375, false), (1280, false), (720, true)] {
    tab.resize(window, 800)
    tab.set_printing(is_printing)
    expect not is_any_label_too_wide(tab)
  }
}

// Together these give cuts of every width from a few pixels up, with and without a sharp.
test "at any width, each tube is to scale, and has a whole label if there's room or else none" {
  set_time_limit(5m)
  chosen = Design {
    stock: each([3300], [7000], [12_000], [1000, 1000, 12_000]),
    scale: :hijaz,
    size: 2,
    count: 8,
  }

  tab = open_with(chosen)
  tubes = (chosen.grow() else panic("it fits")).tubes.sorted_by(tube => tube.piece)
  for window in 320..=1920 by 100 {
    tab.resize(window, 800)
    expect not is_any_label_too_wide(tab)
    pixels_per_mm = tab.bounding_box(css("#cutting ol")).width / F64(chosen.stock.max() else 0)
    labels = tab.texts(css(".cut"))
    for i, box in tab.bounding_boxes(css(".cut")) {
      expect box.width.is_near(F64(tubes[i].length) * pixels_per_mm, 0.2)
      expect labels[i] == pitch.name_of(tubes[i].note) or (labels[i] == "" and box.width < 36.0)
    }
  }
}

test "a piece that's exactly a tube's length is still charged a cut" {
  tab = open_with(Design { stock: [657, 585, 537], count: 3 })
  expect column(tab, "Tube") == ["1 · F♯4", "2 · A♯4", "3 · C♯5"]
  expect column(tab, "Length") == ["638 mm", "569 mm", "521 mm"]
  for (piece, whole) in [("A", 659), ("B", 587), ("C", 539)] {
    enter(tab, "Length of piece {piece}", "{whole}")
  }

  expect column(tab, "Tube") == ["1 · F4", "2 · A4", "3 · C5"]
  expect tab.texts(css(".sums span"))
    == ["657", "585", "537"].map(length => "{length} + 2 to the saw, 0 mm left")
}

test "a tube that's cut long takes that much more pipe, and the plan gives both lengths" {
  tab = open_with(Design { stock: [3201] })
  expect tab.texts(css(".sums span"))
    == ["657 + 585 + 537 + 507 + 465 + 438 + 12 to the saw, 0 mm left"]
  expect not tab.is_visible("Saw at")
  enter(tab, "Cut long by", "6")
  expect ["Tube", "Saw at", "Length"].map(it => column(tab, it)[0])
    == ["1 · F♯4", "644 mm", "638 mm"]
  expect tab.is_visible("One more piece of 446 mm would give the set that you dialed.")
  enter(tab, "Length of piece A", "3237")
  expect tab.texts(css(".sums span"))
    == ["663 + 591 + 543 + 513 + 471 + 444 + 12 to the saw, 0 mm left"]
  expect width(tab, ".cut:first-child").contains(" 20.48%")

  // It's heard and hung at its finished length.
  expect ["Tube", "Saw at", "Length", "Hole", "Pitch"].map(it => column(tab, it)[0])
    == ["1 · F4", "663 mm", "657 mm", "147 mm", "349.2 Hz"]
}
