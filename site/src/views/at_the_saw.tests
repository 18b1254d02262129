import json
import test_tabs { BrowserTab, css, open_tab }
import ../helpers {
  accounts, card, column, enter, from_f4, one_long_piece, open_with, refusals, save_unheard_job,
  saw, size_from_f4, sizing, start_cutting,
}
import ../rules/design { Design }

with test_tabs

test "Start cutting locks all that the notes and the cuts depend on, and nothing else" {
  set_time_limit(120s)
  locked = [
    "Mood", "Size", "Tubes", "Hijaz", "Test length", "Test pitch", "Saw loss per cut",
    "Cut long by", "Length of piece A", "Remove piece A",
  ]

  free = ["Breeze", "Metal", "Outside diameter", "Length of another piece"]
  tab = open_tab("/")
  expect not locked.any(it => tab.is_disabled(it))
  tab.click("Start cutting")
  tab.reload()
  expect locked.all(it => tab.is_disabled(it)) and not free.any(it => tab.is_disabled(it))
  tab.type("Metal", "Copper")
  enter(tab, "Outside diameter", "30")
  expect (tab.value("Metal"), tab.value("Outside diameter")) == ("copper", "30")
  tab.click("Go to the saw")
  expect tab.is_focused(css("#job"))
}

test "neither pointer nor keys turn a locked dial" {
  set_time_limit(120s)
  tab = start_cutting()
  before = tab.stored(:local, "design")
  tab.point_at(css("#mood-dial svg"), 40.0, 0.0)
  tab.pointer_down()
  tab.point_at(css("#mood-dial svg"), -40.0, 0.0)
  tab.pointer_up()
  tab.press("right")
  expect tab.texts(css("#mood-dial strong")) == ["Serene"]
    and tab.stored(:local, "design") == before
}

test "a piece that's added during a job is an entry, and Undo takes it back" {
  set_time_limit(120s)
  tab = start_cutting()
  expect tab.is_disabled("Undo")
  enter(tab, "Length of another piece", "350")
  enter(tab, "Length of another piece", "275")
  expect tab.value("Length of piece E") == "275" and tab.is_disabled("Length of piece E")
  tab.click("Undo")
  expect tab.texts(css("#last-entry")) == ["Last entry: a piece of 350 mm added."]
  expect tab.texts(css(".sums b"))[2..] == ["C · 900 mm", "D · 350 mm"]
}

test "a tube that's too short is scrapped, and Undo takes that back after a reload" {
  set_time_limit(120s)
  tab = start_cutting()
  first_plan = accounts(tab) + column(tab, "From")
  saw(tab, "F4", 567)
  expect card(tab, 1)[1] == "It's 90 mm too short."
  tab.click("Scrap F4")
  expect tab.is_visible("F4 is scrapped, and is now piece D, of 567 mm.")
  expect accounts(tab)[1] == "Sawn: 567 + 2 to the saw, 1,231 mm left"
  expect tab.texts(css(".sums b"))[3..] == ["D · 567 mm"]
  expect column(tab, "From").all(piece => piece.size == 1)
  tab.reload()
  tab.click("Undo")
  expect tab.count(css(".sums b")) == 3 and card(tab, 1)[0].starts_with("It's 567 mm, from A.")
  tab.click("Undo")
  expect accounts(tab) + column(tab, "From") == first_plan and tab.is_disabled("Undo")
}

test "Undo takes back the sizing after a reload, and leaves the measured pitch" {
  set_time_limit(120s)
  tab = start_cutting(one_long_piece)
  size_from_f4(tab)
  tab.reload()
  expect sizing(tab) == [from_f4]
  tab.click("Undo")
  expect column(tab, "Length")[1] == "585 mm" and tab.value("Sawn length of A4") == "585"
  expect card(tab, 1)[0].contains("measured 354.00 Hz at 657 mm") and sizing(tab) == []
}

test "the last entry is given in words, whichever kind it is" {
  set_time_limit(120s)
  tab = start_cutting(one_long_piece)
  enter(tab, "Sawn length of F4", "1,000")
  expect tab.is_visible("Last entry: F4 sawn from A at 1,000 mm.")
  enter(tab, "Measured pitch of F4", "loud")
  expect refusals(tab) == ["That wasn't used. A pitch is a number of hertz."]
  enter(tab, "Measured pitch of F4", "150,5")
  expect tab.is_visible("Last entry: F4 measured at 150.50 Hz.")
  expect card(tab, 1)[1] == "Trim it to 656 mm."
  enter(tab, "Trimmed length of F4", "656")
  expect tab.is_visible("Last entry: F4 trimmed to 656 mm.")
  tab.click("Scrap F4")
  expect tab.is_visible("Last entry: F4 scrapped.")
}

test "a job takes no thirteenth piece" {
  set_time_limit(120s)
  tab = start_cutting(Design { stock: List.filled(11, design.PieceLength(700)) })
  enter(tab, "Length of another piece", "700")
  expect tab.count(css(".piece")) == 12 and not tab.is_visible("Add piece")
}

fn short_of_pipe() -> BrowserTab {
  tab = start_cutting(Design { stock: [3201] })
  tab.click("Mark sawn: A4")
  saw(tab, "F4", 640)
  tab.click("Scrap F4")
  tab
}

fn job_shown(tab: BrowserTab) -> List<Text> { accounts(tab) + tab.texts(css("#job")) }

test "Back to the dials grows a set from what's left, and the job comes back as it was" {
  set_time_limit(120s)
  (with_tubes, stock, lowest) = each(
    (true, "1,972 mm, 640 mm, 585 mm", ("1 · F♯4", "638 mm")),
    (false, "1,972 mm, 640 mm", ("1 · D5", "507 mm")),
  )

  tab = short_of_pipe()
  before = job_shown(tab)
  tab.click("Back to the dials")
  if with_tubes { tab.click("Use the sawn tubes too") }
  expect tab.is_visible("You'll have {stock}.")
  tab.click("Set the job aside")
  expect tab.texts(css(".sums b")).map(piece => Text(piece[5..])).join(", ") == stock
  expect not tab.is_disabled("Mood")
  expect (column(tab, "Tube")[0], column(tab, "Length")[0]) == lowest
  expect column(tab, "Tube").size == 6
  expect tab.has_text(css("#shelf li"), "Serene, Major pentatonic, 1 of 6 tubes sawn")
  tab.reload()
  tab.click("Bring back design 1")
  expect job_shown(tab) == before and tab.is_disabled("Mood")
}

test "Back to the dials goes by the test piece, and the measurement in use stays with the job" {
  set_time_limit(120s)
  tab = start_cutting(one_long_piece)
  size_from_f4(tab)
  before = job_shown(tab)
  tab.click("Back to the dials")
  tab.click("Set the job aside")
  expect tab.texts(css(".sums b")) == ["A · 5,341 mm"] and column(tab, "Length")[1] == "585 mm"
  expect (tab.value("Test length"), tab.value("Test pitch")) == ("400", "942.00")
  tab.click("Bring back design 1")
  expect job_shown(tab) == before and column(tab, "Length")[1] == "589 mm"
}

test "with nothing sawn, Back to the dials only unlocks them, and keeps a piece that she added" {
  set_time_limit(120s)
  tab = start_cutting(Design { stock: [900, 3000] })
  enter(tab, "Length of another piece", "1000")
  tab.click("Mark sawn: F4")
  tab.click("Undo")
  tab.click("Back to the dials")
  expect tab.stored(:local, "design") == json.encode(Design { stock: [900, 3000, 1000] })
  expect not tab.is_disabled("Mood") and not tab.is_visible("Set aside")
}

test "a job whose only tube was scrapped is set aside too, and its saw loss stays lost" {
  set_time_limit(120s)
  tab = start_cutting()
  saw(tab, "F4", 567)
  tab.click("Scrap F4")
  tab.click("Back to the dials")
  expect not tab.is_visible("Use the sawn tubes too")
  tab.click("Set the job aside")
  expect tab.texts(css(".sums b")) == ["A · 1,231 mm", "B · 1,200 mm", "C · 900 mm", "D · 567 mm"]
  expect tab.is_visible("Set aside")
}

test "a job that used all of her pipe leaves her only its tubes, or no plan" {
  set_time_limit(120s)
  tab = start_cutting(Design { stock: [3201] })
  for note in ["F4", "A4", "C5", "D5", "F5", "G5"] { tab.click("Mark sawn: {note}") }
  tab.click("Back to the dials")
  expect tab.is_visible("You'll have no pipe.")
  tab.click("Use the sawn tubes too")
  expect tab.is_visible("You'll have 657 mm, 585 mm, 537 mm, 507 mm, 465 mm, 438 mm.")
  tab.click("Use the sawn tubes too")
  tab.click("Set the job aside")
  expect not tab.is_visible("Cutting plan")
  expect tab.is_visible("One more piece of 3,201 mm would give the set that you dialed.")
  expect tab.has_text(css("#shelf li"), "6 of 6 tubes sawn")
}

test "if she thinks again, or the job can't be kept, nothing changes" {
  set_time_limit(120s)
  tab = short_of_pipe()
  before = job_shown(tab)
  tab.click("Back to the dials")
  tab.click("Keep cutting")
  expect job_shown(tab) == before
  tab.set_storage_full(true)
  tab.click("Back to the dials")
  tab.click("Set the job aside")
  expect tab.is_visible("Nothing was changed, since there's no room to keep this job.")
  expect job_shown(tab) == before and not tab.is_visible("Set aside")
  tab.reload()
  expect job_shown(tab) == before and not tab.is_visible("Set aside")
}

test "a cut that this tab hasn't heard of isn't lost by going back to the dials" {
  set_time_limit(120s)
  tab = start_cutting()
  unheard = save_unheard_job(tab, [:sawn(65, 0, 657)])
  tab.click("Back to the dials")
  expect tab.stored(:local, "shelf") == "[{unheard}]"
  expect tab.texts(css(".sums b")) == ["A · 1,200 mm", "B · 1,141 mm", "C · 900 mm"]
}

test "cuts that there was no room to save aren't lost by going back to the dials" {
  set_time_limit(120s)
  tab = start_cutting()
  tab.set_storage_full(true)
  tab.click("Mark sawn: F4")
  tab.click("Mark sawn: G5")
  before = job_shown(tab)
  expect tab.is_visible("2 of 6 tubes sawn.")
  tab.click("Back to the dials")
  tab.click("Set the job aside")
  expect job_shown(tab) == before
  tab.set_storage_full(false)
  tab.click("Back to the dials")
  tab.click("Set the job aside")
  expect tab.has_text(css("#shelf li"), "2 of 6 tubes sawn")
}

const add_or_clear = "No job was started. Under Your pipe, enter or clear the length in Another."

test "no job starts while Another holds a length" {
  set_time_limit(120s)
  tab = open_with(Design { stock: [1800] })
  tab.type("Length of another piece", "2400")
  tab.click("Start cutting")
  expect not tab.is_disabled("Mood") and refusals(tab) == [add_or_clear]
  expect tab.value("Length of another piece") == "2400"
  tab.click("Add piece")
  expect refusals(tab) == []
  tab.click("Start cutting")
  expect tab.texts(css("#job h3")) == ["1 · F4", "2 · A4", "3 · C5", "4 · D5", "5 · F5", "6 · G5"]
}

test "a job starts once Another is cleared, or has made way for a twelfth piece" {
  set_time_limit(120s)
  eleven = Design { stock: List.filled(11, design.PieceLength(700)) }
  tab = open_with(eleven)
  tab.type("Length of another piece", "2400")
  tab.click("Start cutting")
  if each(true, false) {
    tab.type("Length of another piece", "")
  } else {
    tab.store(:local, "design", json.encode(Design { ..eleven, stock: eleven.stock + [700] }))
  }

  expect refusals(tab) == []
  tab.click("Start cutting")
  expect tab.is_disabled("Mood")
}
