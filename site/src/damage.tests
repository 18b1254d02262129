import json
import test_tabs { BrowserTab, css, open_tab, wait }
import ./helpers {
  column, enabled_buttons, enter, fanfare, link_carrying, link_to, open_saved, refusals,
  reload_with, shelved_pipe,
}

import ./rules/design { Design }

with test_tabs

const cut_off = `{"stock":[2400,950],"test_len`

const design_lost = "Your saved design couldn't be read, so these are the sample's figures. "
  + "Enter your own pipe and test piece before you saw."

const all_lost = "The designs that you set aside couldn't be read."
const some_lost = "Some of the designs that you set aside couldn't be read."

fn notices(tab: BrowserTab) -> List<Text> { tab.texts(css(".notice p")) }

test "a design that can't be read gives the sample, with a notice until she changes it" {
  set_time_limit(120s)
  tab = open_saved(
    "design",
    each(cut_off, json.encode(Design {}).replace(`"count":6`, `"count":9`)),
  )
  expect column(tab, "Length") == ["657 mm", "585 mm", "537 mm", "507 mm", "465 mm", "438 mm"]
  expect notices(tab) == [design_lost]
  tab.set_frame_rate(1)
  wait(1m)
  expect notices(tab) == [design_lost]
  tab.click("Hijaz")
  expect notices(tab) == []
  tab.reload()
  expect notices(tab) == []
}

test "a first visit has no notice" { expect notices(open_tab("/")) == [] }

// None of its figures is the sample's.
const hers = Design { ..fanfare, test_length: 333, kerf: 3, metal: :brass }

fn figures(tab: BrowserTab) -> List<Text> {
  fields = [
    "Length of piece A", "Test length", "Test pitch", "Metal", "Outside diameter",
    "Saw loss per cut", "Mood", "Size", "Tubes",
  ]

  fields.map(field => tab.value(field)) + tab.texts(css(".scales [aria-pressed=true]"))
}

fn damaged(text: Str) -> List<Text> {
  var texts: List<Text> = ["null", "\{}", "[\{}]", "7"]
  for at in 0..text.size by 9 { texts += [Text(text[..at]), "{text[..at]}x{text[at + 1..]}"] }
  texts
}

test "however her design is damaged, she gets all of her figures, or the sample and the notice" {
  set_time_limit(5m)
  tab = open_tab("/")
  sample = figures(tab)
  tab.store(:local, "design", json.encode(hers))
  own = figures(tab)
  expect own != sample and notices(tab) == []
  misread = damaged(json.encode(hers)).filter(text => {
    reload_with(tab, "design", text)
    if figures(tab) == sample { notices(tab) != [design_lost] } else { figures(tab) != own }
  })

  expect misread == []
}

test "however the designs that she set aside are damaged, she's told" {
  set_time_limit(5m)
  tab = open_tab("/")
  unsaid = damaged(json.encode([hers])).filter(text => {
    reload_with(tab, "shelf", text)
    notices(tab) != [if text.contains(json.encode(hers)) { some_lost } else { all_lost }]
  })

  expect unsaid == []
  reload_with(tab, "shelf", json.encode([hers]))
  expect notices(tab) == [] and tab.is_visible("Bring back design 1")
}

test "a design that's only the sample, or has a figure too many or too few, can be read" {
  sample = json.encode(Design {})
  tab = open_saved("design", each(sample, sample.replace("}", `,"cord":2}`), `{"kerf":3}`))
  expect notices(tab) == []
}

test "the notice outlasts whatever leaves the design as it is, and is printed" {
  set_time_limit(120s)
  tab = open_saved("design", cut_off)
  for button in ["Major pentatonic", "Ring F4", "Hear it in the breeze", "Hush", "Copy a link"] {
    tab.click(button)
  }

  tab.type("Breeze", "0")
  enter(tab, "Test pitch", "942")
  enter(tab, "Test length", "1")
  expect notices(tab) == [design_lost]
  tab.reload()
  tab.set_printing(true)
  expect tab.is_visible(design_lost)
}

test "no button but Dismiss takes the notice away and leaves the sample's figures" {
  set_time_limit(5m)
  tab = open_saved("design", cut_off)
  (sample, buttons) = (figures(tab), enabled_buttons(tab))
  expect buttons.has("Start cutting")
  hiding = buttons.filter(button => {
    reload_with(tab, "design", cut_off)
    tab.click(button)
    notices(tab) != [design_lost] and figures(tab) == sample and tab.count(css(".piece")) == 3
  })

  expect hiding == ["Dismiss"]
}

test "a notice that's dismissed is back on a later visit" {
  tab = open_saved(each("design", "shelf"), cut_off)
  tab.click("Dismiss")
  expect notices(tab) == []
  tab.reload()
  expect notices(tab).size == 1
}

test "a design that's damaged while the page is open stays on it, and a change saves it again" {
  tab = open_saved("design", json.encode(hers))
  tab.store(:local, "design", cut_off)
  expect notices(tab) == [] and tab.value("Test length") == "333"
  tab.click("Hijaz")
  expect tab.stored(:local, "design") == json.encode(Design { ..hers, scale: :hijaz })
}

test "the dials stay where they are when the notice goes" {
  tab = open_saved("design", cut_off)
  tab.resize(1280, 800)
  before = tab.bounding_box(css("#size-dial svg"))
  tab.click("Dismiss")
  expect tab.bounding_box(css("#size-dial svg")) == before
}

test "a change that couldn't be saved doesn't hide the notice from the next visit" {
  tab = open_saved("design", cut_off)
  tab.set_storage_full(true)
  tab.click("Hijaz")
  expect notices(tab) == []
  tab.reload()
  expect notices(tab) == [design_lost]
}

test "a link that takes the place of a design that can't be read says so" {
  tab = open_saved("design", cut_off)
  tab.visit(link_to(each(hers, Design {})))
  tab.set_frame_rate(1)
  wait(1m)
  expect tab.is_visible("This chime is from the link. Your saved design couldn't be read.")
}

test "a job that's impossible gives the sample and the notice" {
  job = `{"notes":[65,69,72,74,77,79],"entries":[{"sawn":[69,2,898]}]}`
  tab = open_saved("design", `{"job":JOB}`.replace("JOB", job))
  expect notices(tab) == [] and column(tab, "From")[1] == "C, sawn"
  reload_with(tab, "design", `{"job":JOB}`.replace("JOB", job.replace("898", "899")))
  expect notices(tab) == [design_lost] and tab.is_visible("Start cutting")
}

const own_figures = "No job was started, since these are the sample's figures. "
  + "Enter your own, or dismiss the notice at the top of the page."

test "no job starts until the notice is dismissed" {
  set_time_limit(120s)
  tab = open_saved("design", cut_off)
  for _ in 0..2 {
    tab.click("Start cutting")
    expect not tab.is_disabled("Mood") and refusals(tab) == [own_figures]
    expect notices(tab) == [design_lost] and tab.stored(:local, "design") == cut_off
    tab.set_printing(true)
    expect tab.is_visible(design_lost)
    tab.set_printing(false)
    tab.reload()
  }

  tab.click("Start cutting")
  tab.click("Dismiss")
  expect refusals(tab) == []
  tab.click("Start cutting")
  expect tab.is_disabled("Mood")
}

test "a link doesn't hide that the designs that she set aside couldn't be read" {
  set_time_limit(120s)
  tab = open_saved("design", `{"stock":[2400,950]}`)
  tab.store(:local, "shelf", `[{"stock":[3000],"test_len`, is_heard: false)
  tab.visit(link_to(fanfare))
  expect tab.value("Length of piece A") == "1100" and shelved_pipe(tab) == ["3,350"]
  expect notices(tab) == [all_lost]
}

test "a design that's beside a damaged one stays listed, and the notice outlasts the next" {
  set_time_limit(120s)
  tab = open_saved("shelf", `[{"stock":[2222]},{"stock":[3333],"job":{"notes":[1],"entries":[]}}]`)
  expect shelved_pipe(tab) == ["2,222"] and notices(tab) == [some_lost]
  for button in ["Start cutting", "Mark sawn: F4", "Back to the dials", "Set the job aside"] {
    tab.click(button)
  }

  expect shelved_pipe(tab) == ["2,222", "3,900"] and notices(tab) == [some_lost]
  tab.reload()
  expect shelved_pipe(tab) == ["2,222", "3,900"] and notices(tab) == []
}

type Arrival = reload | link | other_tab | unheard

test "however she comes upon damage in Set aside, she's told, and keeps all that can be read" {
  set_time_limit(5m)
  (first, last) = (json.encode(Design { stock: [1111] }), json.encode(Design { stock: [2222] }))
  bad = each(`{"kerf":99}`, `{"stock":[33x3]}`)
  tab = open_saved("design", json.encode(hers))
  arrival = each(Arrival.reload, :link, :other_tab, :unheard)
  tab.store(:local, "shelf", "[{first},{bad},{last}]", is_heard: arrival == :other_tab)
  if arrival == :reload { tab.reload() }
  if arrival is :reload | :other_tab {
    expect shelved_pipe(tab) == ["1,111", "2,222"] and notices(tab) == [some_lost]
  }

  // Either of these sets one more aside, which rewrites the list.
  if arrival == :link {
    tab.visit(link_to(Design {}))
  } else {
    for button in ["Start cutting", "Mark sawn: A4", "Back to the dials", "Set the job aside"] {
      tab.click(button)
    }
  }

  expect shelved_pipe(tab) == ["1,111", "2,222", "2,000"] and notices(tab) == [some_lost]
  tab.click("Discard design 1")
  tab.click("Discard it")
  tab.click("Bring back design 1")
  expect tab.value("Length of piece A") == "2222" and notices(tab) == [some_lost]
  tab.click(css(".notice button"))
  expect notices(tab) == []
}

test "once the notice of Set aside is dismissed, only new damage brings it back" {
  set_time_limit(120s)
  tab = open_saved("shelf", `[{"stock":[1111]},7,{"stock":[2222]}]`)
  tab.click("Dismiss")
  tab.click("Bring back design 1")
  expect shelved_pipe(tab) == ["2,222"] and notices(tab) == []
  tab.store(:local, "shelf", "[")
  expect shelved_pipe(tab) == ["2,222"] and notices(tab) == [all_lost]
}

test "Start cutting gives both of its reasons, and any change to the design clears the notice" {
  set_time_limit(120s)
  tab = open_saved("design", cut_off)
  tab.type("Length of another piece", "2400")
  tab.click("Start cutting")
  expect refusals(tab)
    == [own_figures, "No job was started. Under Your pipe, enter or clear the length in Another."]
  tab.type("Length of another piece", "  ")
  expect refusals(tab) == [own_figures]
  tab.click("Hijaz")
  expect refusals(tab) == [] and notices(tab) == []
  tab.click("Start cutting")
  expect tab.texts(css("#job h3")) == ["1 · F4", "2 · A4", "3 · C5", "4 · D♯5", "5 · F5", "6 · F♯5"]
  expect tab.value("Test pitch") == "942.00"
}

test "a misspelled name is damage in a saved design, but not in an older link" {
  set_time_limit(120s)
  misspelled = `{"stock":[2000],"kerg":3}`
  tab = open_tab(link_carrying(misspelled))
  expect tab.texts(css(".sums b")) == ["A · 2,000 mm"] and tab.value("Saw loss per cut") == "2"
  expect notices(tab) == []
  reload_with(tab, "design", misspelled)
  expect tab.texts(css(".sums b")) == ["A · 1,800 mm", "B · 1,200 mm", "C · 900 mm"]
  expect notices(tab) == [design_lost]
}

test "she's told afresh if the sample has to stand in again" {
  set_time_limit(120s)
  tab = open_saved("design", cut_off)
  tab.click("Dismiss")
  tab.store(:local, "design", "other damage")
  expect notices(tab) == []
  tab.store(:local, "design", json.encode(Design {}))
  tab.store(:local, "design", cut_off)
  expect notices(tab) == [design_lost]
}

test "each notice is dismissed by itself" {
  set_time_limit(120s)
  tab = open_saved("design", cut_off)
  reload_with(tab, "shelf", cut_off)
  expect notices(tab) == [design_lost, all_lost]
  (dismissed, left) = each(("first", all_lost), ("last", design_lost))
  tab.click(css(".notice:{dismissed}-child button"))
  expect notices(tab) == [left]
}
