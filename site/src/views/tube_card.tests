import test_tabs { BrowserTab, css, open_tab }
import ../helpers {
  accounts, card, column, dial, enter, one_long_piece, refusals, save_unheard_job, saw,
  size_from_f4, start_cutting,
}
import ../rules/design { Design }
import ../rules/job { Entry }

with test_tabs

test "a tube that's sawn as planned takes its pipe, and the others stay where they were" {
  set_time_limit(120s)
  tab = start_cutting()
  expect card(tab, 1) == ["It will be 657 mm. It rings at 349.2 Hz, in tune.", "Saw 657 mm from A."]
  tab.click("Mark sawn: F4")
  expect card(tab, 1) == ["It's 657 mm, from A. It rings at 349.2 Hz, in tune.", "It's right."]
  expect column(tab, "From") == ["A, sawn", "A", "A", "B", "B", "C"]
  expect accounts(tab)[..3] == [
    "A · 1,800 mm",
    "Sawn: 657 + 2 to the saw, 1,141 mm left",
    "To saw: 585 + 537 + 4 to the saw, 15 mm to spare",
  ]
  expect tab.texts(css("#cutting .sawn")) == ["F4"]
  expect tab.texts(css("#verdict")) == ["1 of 6 tubes sawn."]
}

test "a cut is refused with the reason, or taken to its piece's last millimeter" {
  set_time_limit(120s)
  tab = start_cutting()
  tab.click("Mark sawn: F4")
  tab.type("Piece for A4", "C · 900 mm left")
  saw(tab, "A4", 899)
  expect refusals(tab)
    == ["That wasn't used. C has 900 mm left, which can't give that and the saw loss."]
  saw(tab, "A4", 79)
  expect refusals(tab) == ["That wasn't used. A tube under 80 mm is too short to hang."]
  enter(tab, "Sawn length of A4", "585.5")
  expect refusals(tab) == ["That wasn't used. A length is in whole millimeters."]
  saw(tab, "A4", 898)
  expect refusals(tab) == []
  expect accounts(tab).last() == "Sawn: 898 + 2 to the saw, 0 mm left"
  expect card(tab, 2)
    == ["It's 898 mm, from C. It rings at 186.9 Hz, 1482¢ flat.", "Trim it to 585 mm."]

  // G5 was to come from C, and its form follows it to A.
  expect card(tab, 6)[1] == "Saw 438 mm from A."
  tab.click("Mark sawn: G5")
  expect column(tab, "From") == ["A, sawn", "C, sawn", "A", "B", "B", "A, sawn"]
}

test "two tabs keep each other's cuts" {
  set_time_limit(120s)
  (first, second) = (start_cutting(), open_tab("/"))
  first.type("Sawn length of F4", "660")
  second.type("Sawn length of G5", "440")
  first.click("Mark sawn: F4")
  second.click("Mark sawn: G5")
  expect accounts(first) == accounts(second)
  expect [1, 6].map(number => column(first, "Length")[number - 1]) == ["660 mm", "440 mm"]
}

test "a tab can't saw pipe, or a tube, that another has used without its hearing" {
  set_time_limit(120s)
  (used, reason) = each(
    (Entry.sawn(69, 1, 1000), "B has 198 mm left, which can't give that and the saw loss."),
    (Entry.sawn(74, 0, 507), "The job has changed in another tab."),
  )

  tab = start_cutting()
  unheard = save_unheard_job(tab, [used])
  tab.click("Mark sawn: D5")
  expect tab.stored(:local, "design") == unheard
  expect refusals(tab) == ["That wasn't used. {reason}"]
}

test "a tube that's cut long is measured and trimmed until it's right" {
  set_time_limit(120s)
  tab = start_cutting(Design { allowance: 6 })
  expect card(tab, 1) == ["It will be 657 mm. It rings at 349.2 Hz, in tune.", "Saw 663 mm from A."]
  tab.click("Mark sawn: F4")
  expect card(tab, 1)
    == ["It's 663 mm, from A. It rings at 342.9 Hz, 32¢ flat.", "Trim it to 657 mm."]
  enter(tab, "Measured pitch of F4", "953")
  expect refusals(tab) == [
    "That wasn't used. It's over half an octave from the 342.9 Hz that the test piece predicts, "
      + "so the tuner probably caught an overtone.",
  ]
  enter(tab, "Measured pitch of F4", "346")
  expect card(tab, 1) == [
    "It's 663 mm, from A, and measured 346.00 Hz at 663 mm. It rings at 346.0 Hz, 16¢ flat.",
    "Trim it to 660 mm.",
  ]
  expect refusals(tab) == [] and tab.value("Measured pitch of F4") == ""
  enter(tab, "Trimmed length of F4", "660")
  expect card(tab, 1) == [
    "It's 660 mm, from A, and measured 346.00 Hz at 663 mm. It rings at 349.2 Hz, in tune.",
    "It's right.",
  ]
  enter(tab, "Trimmed length of F4", "661")
  expect refusals(tab) == ["That wasn't used. It's 660 mm now, and trimming can't make it longer."]
  expect ["Saw at", "Length", "Hole"].map(it => column(tab, it)[0]) == ["done", "660 mm", "148 mm"]
  expect tab.texts(css("#unrolled .tube-length"))[0] == "660"
  expect accounts(tab)[1] == "Sawn: 663 + 2 to the saw, 1,135 mm left"
  expect column(tab, "Pitch")[..2] == ["349.2 Hz", "440.4 Hz"]
}

test "a tube that's too short is scrapped, and Undo takes that back after a reload" {
  set_time_limit(120s)
  tab = start_cutting()
  first_plan = accounts(tab) + column(tab, "From")
  saw(tab, "F4", 567)
  expect card(tab, 1)[1] == "It's 90 mm too short."
  tab.click("Scrap F4")
  expect tab.is_visible("F4 is scrapped, and is now piece D, of 567 mm.")
  expect accounts(tab)[1] == "Sawn: 567 + 2 to the saw, 1,231 mm left"
  expect tab.texts(css(".sums b"))[3..] == ["D · 567 mm"]
  expect column(tab, "From").all(piece => piece.size == 1)
  tab.reload()
  tab.click("Undo")
  expect tab.count(css(".sums b")) == 3 and card(tab, 1)[0].starts_with("It's 567 mm, from A.")
  tab.click("Undo")
  expect accounts(tab) + column(tab, "From") == first_plan and tab.is_disabled("Undo")
}

test "with 12 pieces, a scrapped tube is thrown away, and the page says so" {
  set_time_limit(120s)
  tab = start_cutting(Design { stock: List.filled(12, design.PieceLength(700)) })
  tab.click("Mark sawn: F4")
  tab.click("Scrap F4")
  expect tab.is_visible("F4 is scrapped and thrown away, since you already have 12 pieces.")
  expect tab.count(css(".sums b")) == 12 and card(tab, 1)[1] == "Saw 657 mm from G."
}

test "a tube that needs pipe keeps its note, and the piece that's offered gives it a place" {
  set_time_limit(120s)
  tab = start_cutting(Design { stock: [3201] })
  tab.click("Mark sawn: A4")
  saw(tab, "F4", 640)
  tab.click("Scrap F4")
  expect accounts(tab) == [
    "A · 3,201 mm",
    "Sawn: 585 + 640 + 4 to the saw, 1,972 mm left",
    "To saw: 657 + 537 + 507 + 6 to the saw, 265 mm to spare",
    "B · 640 mm",
    "To saw: 465 + 2 to the saw, 173 mm to spare",
  ]
  expect column(tab, "From") == ["A", "A, sawn", "A", "A", "B", "needs pipe"]
  expect card(tab, 6)
    == ["It will be 438 mm. It rings at 785.6 Hz, 4¢ sharp.", "Find more pipe, and saw 438 mm."]
  expect tab.texts(css("#verdict, #remedy")) == [
    "1 of 6 tubes sawn. There's no pipe left for G5.",
    "One more piece of 440 mm would give every tube a place.",
  ]
  expect dial(tab, "count") == ["6", "short of pipe"]
  tab.click("Add it")
  expect column(tab, "From") == ["A", "A, sawn", "A", "A", "B", "C"]
    and not tab.is_visible("Add it")
}

test "a refusal goes when the job changes, since it may no longer be true" {
  set_time_limit(120s)
  tab = start_cutting()
  tab.click("Mark sawn: F4")
  enter(tab, "Trimmed length of F4", "658")
  expect refusals(tab).size == 1
  tab.click("Undo")
  expect refusals(tab) == []
}

test "a form doesn't keep a piece that Undo has taken away" {
  set_time_limit(120s)
  tab = start_cutting()
  enter(tab, "Length of another piece", "700")
  tab.type("Piece for F4", "D · 700 mm left")
  tab.click("Undo")
  tab.click("Mark sawn: F4")
  expect column(tab, "From")[0] == "A, sawn"
}

const from_f4 = "The rest are sized from F4, at 657 mm and 354.00 Hz."

fn sizing(tab: BrowserTab) -> List<Text> { tab.texts(css("#sizing")) }

fn sizing_buttons(tab: BrowserTab) -> Int {
  tab.count(css("button", text: "Size the rest from this"))
}

test "a measured tube sizes the rest, but only when its button is pressed" {
  set_time_limit(120s)
  tab = start_cutting(one_long_piece)
  tab.click("Mark sawn: F4")
  expect sizing_buttons(tab) == 0
  enter(tab, "Measured pitch of F4", "354")
  expect sizing_buttons(tab) == 1 and sizing(tab) == [] and column(tab, "Length")[1] == "585 mm"
  tab.click("Size the rest from this: F4")
  expect column(tab, "Length") == ["657 mm", "589 mm", "540 mm", "510 mm", "468 mm", "441 mm"]
  expect accounts(tab)[2]
    == "To saw: 589 + 540 + 510 + 468 + 441 + 10 to the saw, 2,783 mm to spare"
  expect card(tab, 2)
    == ["It will be 589 mm. It rings at 440.5 Hz, 2¢ sharp.", "Saw 589 mm from A."]
  expect column(tab, "Hole")[1] == "132 mm"
  expect Set.of(tab.texts(css("#unrolled .tube-length")))
    == Set.of<Text>(["657", "589", "540", "510", "468", "441"])
  expect sizing(tab) == [from_f4]
  expect tab.texts(css("#last-entry")) == ["Last entry: the rest sized from F4."]
}

test "a trimmed tube sizes the rest by the length that it had, and they're still cut long" {
  set_time_limit(120s)
  tab = start_cutting(Design { ..one_long_piece, allowance: 6 })
  tab.click("Mark sawn: F4")
  enter(tab, "Measured pitch of F4", "339")
  enter(tab, "Trimmed length of F4", "653")
  tab.click("Size the rest from this: F4")
  expect sizing(tab) == ["The rest are sized from F4, at 663 mm and 339.00 Hz."]
  expect card(tab, 2) == ["It will be 582 mm. It rings at 439.9 Hz, in tune.", "Saw 588 mm from A."]
  expect ["Saw at", "Length"].map(it => column(tab, it)[5]) == ["442 mm", "436 mm"]
}

test "a tube that's sawn afterward goes by the measurement in use, until it's measured" {
  set_time_limit(120s)
  tab = start_cutting(one_long_piece)
  size_from_f4(tab)
  tab.click("Mark sawn: A4")
  expect card(tab, 2) == ["It's 589 mm, from A. It rings at 440.5 Hz, 2¢ sharp.", "It's right."]
  enter(tab, "Measured pitch of A4", "618")
  expect refusals(tab) == [
    "That wasn't used. It's over half an octave from the 434.4 Hz that the test piece predicts, "
      + "so the tuner probably caught an overtone.",
  ]
  expect sizing_buttons(tab) == 1
  enter(tab, "Measured pitch of A4", "437")
  expect card(tab, 2)[1] == "Trim it to 587 mm." and column(tab, "Length")[2] == "540 mm"
  tab.click("Size the rest from this: A4")
  expect column(tab, "Length") == ["657 mm", "589 mm", "538 mm", "508 mm", "466 mm", "440 mm"]
  expect sizing(tab) == ["The rest are sized from A4, at 589 mm and 437.00 Hz."]
}

test "the measurement stays in use when its tube is measured again, and then scrapped" {
  set_time_limit(120s)
  tab = start_cutting(one_long_piece)
  size_from_f4(tab)
  enter(tab, "Measured pitch of F4", "352")
  expect column(tab, "Length")[1] == "589 mm" and sizing(tab) == [from_f4]
  tab.click("Scrap F4")
  expect tab.texts(css(".sums b"))[1..] == ["B · 657 mm"]
  expect card(tab, 1)
    == ["It will be 661 mm. It rings at 349.7 Hz, 2¢ sharp.", "Saw 661 mm from A."]
  expect sizing(tab) == [from_f4] and sizing_buttons(tab) == 0
}

test "Undo takes back the sizing after a reload, and leaves the measured pitch" {
  set_time_limit(120s)
  tab = start_cutting(one_long_piece)
  size_from_f4(tab)
  tab.reload()
  expect sizing(tab) == [from_f4]
  tab.click("Undo")
  expect column(tab, "Length")[1] == "585 mm" and tab.value("Sawn length of A4") == "585"
  expect card(tab, 1)[0].contains("measured 354.00 Hz at 657 mm") and sizing(tab) == []
}

test "a tab can't size the rest from a tube that another has scrapped without its hearing" {
  set_time_limit(120s)
  tab = start_cutting()
  tab.click("Mark sawn: F4")
  enter(tab, "Measured pitch of F4", "354")
  unheard = save_unheard_job(tab, [:sawn(65, 0, 657), :measured(65, 354.00), :scrapped(65)])
  tab.click("Size the rest from this: F4")
  expect tab.stored(:local, "design") == unheard
  expect refusals(tab) == ["That wasn't used. The job has changed in another tab."]
}

const measure_first =
  "It was sawn before the rest were sized. Measure its pitch before you trim it."

// F4 and A4 are sawn 6 mm long, and then the rest are sized from F4.
fn size_after_two_cuts() -> BrowserTab {
  tab = start_cutting(Design { ..one_long_piece, allowance: 6 })
  saw(tab, "F4", 663)
  saw(tab, "A4", 591)
  expect card(tab, 2)[1] == "Trim it to 585 mm."
  enter(tab, "Measured pitch of F4", "347.62")
  tab.click("Size the rest from this: F4")
  tab
}

test "a tube that was sawn before the rest were sized is to be measured, on paper too" {
  set_time_limit(120s)
  tab = size_after_two_cuts()
  asking: List<Text> = ["It's 591 mm, from A. It rings at 431.5 Hz, 34¢ flat.", measure_first]
  expect card(tab, 2) == asking
  tab.set_printing(true)
  expect card(tab, 2) == asking and column(tab, "Hole")[1] == "132 mm"
  tab.set_printing(false)
  tab.click("Undo")
  expect card(tab, 2)[1] == "Trim it to 585 mm."
}

test "a tube that's to be measured can be trimmed, and isn't then called right or too short" {
  set_time_limit(120s)
  tab = size_after_two_cuts()
  for length in [585, 580] {
    enter(tab, "Trimmed length of A4", "{length}")
    expect column(tab, "Length")[1] == "{length} mm" and card(tab, 2)[1] == measure_first
  }
}

test "sizing the rest again leaves advice only to the tubes that are measured" {
  set_time_limit(120s)
  tab = size_after_two_cuts()
  saw(tab, "C5", 546)
  expect card(tab, 3)[1] == "Trim it to 540 mm."
  enter(tab, "Measured pitch of A4", "437.5")
  expect card(tab, 2)[1] == "Trim it to 589 mm."
  tab.click("Size the rest from this: A4")
  expect card(tab, 3)[1] == measure_first and card(tab, 1)[1] == "Trim it to 661 mm."
}

const why_flat = "Its note needs a tube too short to hang, so it will ring flat."

// The notes are C4, E4, G4 and A4. By what she measures, they're 96, 85, 78 and 74 mm.
fn size_thin_pipe(tab: BrowserTab) {
  saw(tab, "C4", 107)
  enter(tab, "Measured pitch of C4", "209.63")
  tab.click("Size the rest from this: C4")
}

const thin_pipe = Design { ..one_long_piece, test_length: 100, test_hertz: 300.00, size: 0 }

test "a tube that's held at 80 mm says why it's flat, and isn't called right" {
  set_time_limit(120s)
  tab = start_cutting(thin_pipe)
  size_thin_pipe(tab)
  expect card(tab, 2)[1] == "Saw 85 mm from A."
  expect card(tab, 3)
    == ["It will be 80 mm. It rings at 375.0 Hz, 77¢ flat.", "Saw 80 mm from A. {why_flat}"]
  expect card(tab, 4)
    == ["It will be 80 mm. It rings at 375.0 Hz, 277¢ flat.", "Saw 80 mm from A. {why_flat}"]
  saw(tab, "A4", 80)
  expect card(tab, 4) == ["It's 80 mm, from A. It rings at 375.0 Hz, 277¢ flat.", why_flat]
  saw(tab, "G4", 86)
  expect card(tab, 3)[1] == "Trim it to 80 mm. {why_flat}"
}

test "a tube that's to be measured isn't said to stay flat until it has been" {
  set_time_limit(120s)
  tab = start_cutting(thin_pipe)
  size_thin_pipe(tab)
  saw(tab, "A4", 80)
  enter(tab, "Measured pitch of C4", "210")
  tab.click("Size the rest from this: C4")
  expect card(tab, 4)[1] == measure_first
  enter(tab, "Measured pitch of A4", "375")
  expect card(tab, 4)[1] == why_flat
}

const enter_or_clear = "Nothing was resized. Enter or clear Measured pitch first."

test "the rest aren't sized from a tube while its Measured pitch holds anything else" {
  set_time_limit(120s)
  typed = each("354", "about 354")
  tab = start_cutting(one_long_piece)
  saw(tab, "F4", 657)
  enter(tab, "Measured pitch of F4", "345")
  before = tab.stored(:local, "design")
  tab.type("Measured pitch of F4", typed)
  tab.click("Size the rest from this: F4")
  expect tab.stored(:local, "design") == before and column(tab, "Length")[1] == "585 mm"
  expect tab.value("Measured pitch of F4") == typed and refusals(tab) == [enter_or_clear]
  enter(tab, "Measured pitch of F4", "354")
  expect refusals(tab) == []
  tab.click("Size the rest from this: F4")
  expect column(tab, "Length")[1] == "589 mm"
}

test "a refused pitch holds back its own tube's button, but spaces and another's pitch don't" {
  set_time_limit(120s)
  tab = start_cutting(one_long_piece)
  saw(tab, "F4", 657)
  saw(tab, "A4", 585)
  enter(tab, "Measured pitch of F4", "354")
  enter(tab, "Measured pitch of F4", "953")
  expect refusals(tab).size == 1 and tab.value("Measured pitch of F4") == "953"
  tab.click("Size the rest from this: F4")
  expect refusals(tab).has(enter_or_clear) and column(tab, "Length")[2] == "537 mm"
  tab.type("Measured pitch of F4", "  ")
  tab.type("Measured pitch of A4", "440")
  tab.click("Size the rest from this: F4")
  expect column(tab, "Length")[2] == "540 mm"
  expect tab.value("Measured pitch of A4") == "440" and card(tab, 2)[1] == measure_first
}

test "a tube that needs pipe says that it will ring flat too" {
  set_time_limit(120s)
  tab = start_cutting(thin_pipe)
  size_thin_pipe(tab)
  saw(tab, "E4", 5889)
  expect [3, 4].all(number => card(tab, number)[1] == "Find more pipe, and saw 80 mm. {why_flat}")
  expect tab.is_visible("One more piece of 164 mm would give every tube a place.")
}

test "the form of a tube that needs pipe starts with the piece that has most left" {
  set_time_limit(120s)
  tab = start_cutting(Design { stock: [100, 3201] })
  saw(tab, "F4", 700)
  expect column(tab, "From") == ["B, sawn", "B", "B", "B", "B", "needs pipe"]
  expect (tab.value("Piece for G5"), tab.value("Sawn length of G5")) == ("1", "438")
}

test "a form keeps what she has typed until its own tube's advice changes" {
  set_time_limit(120s)
  tab = start_cutting(thin_pipe)
  size_thin_pipe(tab)
  for note in ["G4", "A4"] { tab.type("Sawn length of {note}", "90") }

  // Both stay at 80 mm, but only A4 still rings flat.
  enter(tab, "Measured pitch of C4", "219")
  tab.click("Size the rest from this: C4")
  expect [3, 4].map(number => card(tab, number)[1])
    == ["Saw 80 mm from A.", "Saw 80 mm from A. {why_flat}"]
  expect ["G4", "A4"].map(note => tab.value("Sawn length of {note}")) == ["80", "90"]
}
