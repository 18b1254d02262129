import test_tabs { BrowserTab, css }
import ../helpers { accounts, card, column, dial, enter, fanfare, open_with, saw, start_cutting }
import ../rules/design { Design }

with test_tabs

fn verdict(tab: BrowserTab) -> Text { tab.texts(css("#verdict"))[0] }

test "a set that's a millimeter too long moves up, and the missing piece brings it back" {
  tab = open_with(fanfare)
  enter(tab, "Length of piece A", "1074")
  expect verdict(tab) == "All 4 tubes fit your pipe, just as you dialed them."
  enter(tab, "Length of piece A", "1073")
  expect verdict(tab) == "Moved up 1 semitone, from A4 to A♯4, so that all 4 tubes fit your pipe."
  expect column(tab, "Length") == ["550 mm", "490 mm", "449 mm", "389 mm"]
  expect dial(tab, "size") == ["550 mm", "you dialed 566 mm"]
  expect tab.is_visible("One more piece of 402 mm would give the set that you dialed.")
  tab.click("Add it")
  expect column(tab, "Length") == ["566 mm", "504 mm", "462 mm", "400 mm"]
  expect not tab.is_visible("Add it")
}

test "a note is dropped when moving up isn't enough" {
  tab = open_with(Design { ..fanfare, stock: [892] })
  expect verdict(tab)
    == "4 tubes won't fit even at the top of the range, so 1 note is dropped. "
      + "The rest are moved up 19 semitones, from A4 to E6."
  expect dial(tab, "count") == ["3", "you dialed 4"]
}

test "with no pipe there's no plan, and the page says how much to buy" {
  tab = open_with(fanfare)
  expect tab.is_visible("Cutting plan")
  tab.click("Remove piece A")
  tab.click("Remove piece A")
  expect verdict(tab).starts_with("Not even three tubes")
  expect not tab.is_visible("Cutting plan")
  expect tab.is_visible("Add some pipe, and a chime will grow here.")
  expect tab.is_visible("One more piece of 1,940 mm would give the set that you dialed.")
}

test "no piece is suggested if even the longest wouldn't do" {
  // The dialed tubes are 4,243, 3,780, 3,466 and 3,000 mm.
  tab = open_with(Design { ..fanfare, test_length: 3000, stock: [3002] })
  expect tab.texts(css("#remedy"))
    == ["One more piece of 11,495 mm would give the set that you dialed."]
  enter(tab, "Length of piece A", "3001")
  expect tab.texts(css("#remedy")).is_empty()
}

test "no piece is suggested for notes whose tubes would be under 80 mm" {
  // From C4, the seventh tube that the mood asks for is C6, which would be 73 mm.
  tab = open_with(Design { ..fanfare, test_length: 80, size: 0, count: 8 })
  expect verdict(tab) == "8 tubes can't be made at this size, so 2 notes are dropped."
  expect tab.texts(css("#remedy")).is_empty()
}

test "her stock isn't blamed for tubes that would be too short to hang" {
  tab = open_with(Design { stock: [12_000], test_length: 50, test_hertz: 200.00 })
  expect not tab.screen().contains("Add some pipe")
  expect tab.screen().contains("under 80 mm")
}

test "scraps that only suit another mood aren't called useless" {
  tab = open_with(Design { stock: List.filled(6, design.PieceLength(280)), mood: :dreamy })
  expect verdict(tab).contains("Try another mood")
  tab.type("Mood", "5")
  expect column(tab, "Tube").size == 6
}

// What a full stock would give shows whether it's pipe that she lacks.
test "the page blames her stock just when more pipe would help" {
  chosen = Design {
    ..fanfare,
    stock: each([], [400], [12_000]),
    test_length: each(50, 65, 80, 120),
    size: each(0, 6),
    count: 8,
  }

  kept = chosen.grow()?.tubes.size else 0
  with_plenty = Design { ..chosen, stock: [12_000] }.grow()?.tubes.size else 0
  said = open_with(chosen).texts(css(".verdict, .bare")).join(" ")
  expect said.contains("won't fit") == (0 < kept < 8 and with_plenty == 8)
  expect said.contains("Add some pipe") == (kept == 0 and with_plenty > 0)
  expect said.contains("Not even three") == (kept == 0 and with_plenty > 0)
  expect said.contains("under 80 mm") == (with_plenty < 8)
}

test "a job's verdict counts the tubes that are sawn" {
  set_time_limit(120s)
  tab = start_cutting()
  expect verdict(tab) == "0 of 6 tubes sawn."
  tab.click("Mark sawn: F4")
  expect tab.texts(css("#verdict")) == ["1 of 6 tubes sawn."]
}

test "a tube that needs pipe keeps its note, and the piece that's offered gives it a place" {
  set_time_limit(120s)
  tab = start_cutting(Design { stock: [3201] })
  tab.click("Mark sawn: A4")
  saw(tab, "F4", 640)
  tab.click("Scrap F4")
  expect accounts(tab) == [
    "A · 3,201 mm",
    "Sawn: 585 + 640 + 4 to the saw, 1,972 mm left",
    "To saw: 657 + 537 + 507 + 6 to the saw, 265 mm to spare",
    "B · 640 mm",
    "To saw: 465 + 2 to the saw, 173 mm to spare",
  ]
  expect column(tab, "From") == ["A", "A, sawn", "A", "A", "B", "needs pipe"]
  expect card(tab, 6)
    == ["It will be 438 mm. It rings at 785.6 Hz, 4¢ sharp.", "Find more pipe, and saw 438 mm."]
  expect tab.texts(css("#verdict, #remedy")) == [
    "1 of 6 tubes sawn. There's no pipe left for G5.",
    "One more piece of 440 mm would give every tube a place.",
  ]
  expect dial(tab, "count") == ["6", "short of pipe"]
  tab.click("Add it")
  expect column(tab, "From") == ["A", "A, sawn", "A", "A", "B", "C"]
    and not tab.is_visible("Add it")
}
