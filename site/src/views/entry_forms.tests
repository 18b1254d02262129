import test_tabs { css }
import ../helpers {
  accounts, card, column, enter, one_long_piece, refusals, save_unheard_job, saw, size_thin_pipe,
  start_cutting, thin_pipe,
}
import ../rules/design { Design }
import ./tube_card { measure_first, why_flat }

with test_tabs

test "a cut is refused with the reason, or taken to its piece's last millimeter" {
  set_time_limit(120s)
  tab = start_cutting()
  tab.click("Mark sawn: F4")
  tab.type("Piece for A4", "C · 900 mm left")
  saw(tab, "A4", 899)
  expect refusals(tab)
    == ["That wasn't used. C has 900 mm left, which can't give that and the saw loss."]
  saw(tab, "A4", 79)
  expect refusals(tab) == ["That wasn't used. A tube under 80 mm is too short to hang."]
  enter(tab, "Sawn length of A4", "585.5")
  expect refusals(tab) == ["That wasn't used. A length is in whole millimeters."]
  saw(tab, "A4", 898)
  expect refusals(tab) == []
  expect accounts(tab).last() == "Sawn: 898 + 2 to the saw, 0 mm left"
  expect card(tab, 2)
    == ["It's 898 mm, from C. It rings at 186.9 Hz, 1482¢ flat.", "Trim it to 585 mm."]

  // G5 was to come from C, and its form follows it to A.
  expect card(tab, 6)[1] == "Saw 438 mm from A."
  tab.click("Mark sawn: G5")
  expect column(tab, "From") == ["A, sawn", "C, sawn", "A", "B", "B", "A, sawn"]
}

test "a refusal goes when the job changes, since it may no longer be true" {
  set_time_limit(120s)
  tab = start_cutting()
  tab.click("Mark sawn: F4")
  enter(tab, "Trimmed length of F4", "658")
  expect refusals(tab).size == 1
  tab.click("Undo")
  expect refusals(tab) == []
}

test "a tab can't saw pipe, or a tube, that another has used without its hearing" {
  set_time_limit(120s)
  (used, reason) = each(
    (Entry.sawn(69, 1, 1000), "B has 198 mm left, which can't give that and the saw loss."),
    (Entry.sawn(74, 0, 507), "The job has changed in another tab."),
  )

  tab = start_cutting()
  unheard = save_unheard_job(tab, [used])
  tab.click("Mark sawn: D5")
  expect tab.stored(:local, "design") == unheard
  expect refusals(tab) == ["That wasn't used. {reason}"]
}

test "a tab can't size the rest from a tube that another has scrapped without its hearing" {
  set_time_limit(120s)
  tab = start_cutting()
  tab.click("Mark sawn: F4")
  enter(tab, "Measured pitch of F4", "354")
  unheard = save_unheard_job(tab, [:sawn(65, 0, 657), :measured(65, 354.00), :scrapped(65)])
  tab.click("Size the rest from this: F4")
  expect tab.stored(:local, "design") == unheard
  expect refusals(tab) == ["That wasn't used. The job has changed in another tab."]
}

test "with 12 pieces, a scrapped tube is thrown away, and the page says so" {
  set_time_limit(120s)
  tab = start_cutting(Design { stock: List.filled(12, design.PieceLength(700)) })
  tab.click("Mark sawn: F4")
  tab.click("Scrap F4")
  expect tab.is_visible("F4 is scrapped and thrown away, since you already have 12 pieces.")
  expect tab.count(css(".sums b")) == 12 and card(tab, 1)[1] == "Saw 657 mm from G."
}

test "the form of a tube that needs pipe starts with the piece that has most left" {
  set_time_limit(120s)
  tab = start_cutting(Design { stock: [100, 3201] })
  saw(tab, "F4", 700)
  expect column(tab, "From") == ["B, sawn", "B", "B", "B", "B", "needs pipe"]
  expect (tab.value("Piece for G5"), tab.value("Sawn length of G5")) == ("1", "438")
}

test "a form keeps what she has typed until its own tube's advice changes" {
  set_time_limit(120s)
  tab = start_cutting(thin_pipe)
  size_thin_pipe(tab)
  for note in ["G4", "A4"] { tab.type("Sawn length of {note}", "90") }

  // Both stay at 80 mm, but only A4 still rings flat.
  enter(tab, "Measured pitch of C4", "219")
  tab.click("Size the rest from this: C4")
  expect [3, 4].map(number => card(tab, number)[1])
    == ["Saw 80 mm from A.", "Saw 80 mm from A. {why_flat}"]
  expect ["G4", "A4"].map(note => tab.value("Sawn length of {note}")) == ["80", "90"]
}

test "a form doesn't keep a piece that Undo has taken away" {
  set_time_limit(120s)
  tab = start_cutting()
  enter(tab, "Length of another piece", "700")
  tab.type("Piece for F4", "D · 700 mm left")
  tab.click("Undo")
  tab.click("Mark sawn: F4")
  expect column(tab, "From")[0] == "A, sawn"
}

const enter_or_clear = "Nothing was resized. Enter or clear Measured pitch first."

test "the rest aren't sized from a tube while its Measured pitch holds anything else" {
  set_time_limit(120s)
  typed = each("354", "about 354")
  tab = start_cutting(one_long_piece)
  saw(tab, "F4", 657)
  enter(tab, "Measured pitch of F4", "345")
  before = tab.stored(:local, "design")
  tab.type("Measured pitch of F4", typed)
  tab.click("Size the rest from this: F4")
  expect tab.stored(:local, "design") == before and column(tab, "Length")[1] == "585 mm"
  expect tab.value("Measured pitch of F4") == typed and refusals(tab) == [enter_or_clear]
  enter(tab, "Measured pitch of F4", "354")
  expect refusals(tab) == []
  tab.click("Size the rest from this: F4")
  expect column(tab, "Length")[1] == "589 mm"
}

test "a refused pitch holds back its own tube's button, but spaces and another's pitch don't" {
  set_time_limit(120s)
  tab = start_cutting(one_long_piece)
  saw(tab, "F4", 657)
  saw(tab, "A4", 585)
  enter(tab, "Measured pitch of F4", "354")
  enter(tab, "Measured pitch of F4", "953")
  expect refusals(tab).size == 1 and tab.value("Measured pitch of F4") == "953"
  tab.click("Size the rest from this: F4")
  expect refusals(tab).has(enter_or_clear) and column(tab, "Length")[2] == "537 mm"
  tab.type("Measured pitch of F4", "  ")
  tab.type("Measured pitch of A4", "440")
  tab.click("Size the rest from this: F4")
  expect column(tab, "Length")[2] == "540 mm"
  expect tab.value("Measured pitch of A4") == "440" and card(tab, 2)[1] == measure_first
}
