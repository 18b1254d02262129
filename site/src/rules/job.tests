import ./design { Design }
import ./progress { Refusal }

fn cutting(entries: [Entry]) -> Design {
  var chosen = Design {}
  chosen.start_cutting()
  for entry in entries { chosen.enter(entry) }
  chosen
}

test "Undo takes back the entries, last first, and stops at Start cutting" {
  entries: List<Entry> = [
    :sawn(65, 0, 567), :measured(65, 470.00), :trimmed(65, 560), :scrapped(65), :added(300),
  ]
  var chosen = cutting(entries)
  for kept in reverse 0..entries.size {
    chosen.undo()
    expect chosen == cutting(entries[..kept])
  }

  chosen.undo()
  expect chosen.job is not none and chosen.progress() == Design {}.progress()
}

test "an entry that's refused isn't kept, and none is taken before Start cutting" {
  var chosen = cutting([]), unstarted = Design {}
  expect chosen.enter(:sawn(69, 2, 899)) fails Refusal.more_than_piece(2, 900)
  expect unstarted.enter(:sawn(69, 2, 898)) fails Refusal.out_of_date
  expect chosen == cutting([]) and unstarted == Design {}
}

test "Start cutting doesn't start a job over, or start one with no plan" {
  var chosen = each(cutting([:sawn(65, 0, 657)]), Design { stock: [] })
  before = copy chosen
  chosen.start_cutting()
  expect chosen == before
}
