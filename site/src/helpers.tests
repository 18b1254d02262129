import codec
import json
import test_tabs { BrowserTab, css, open_blank_tab }
import ./rules/design { Design }
import ./rules/helpers as rule_helpers { cutting }
import ./rules/job { Entry }

// A chime that's easy to work out by hand. A5 is 400 mm, so A4 is 566, C♯5 is 504 and E5 is 462.
pub const fanfare = Design {
  stock: [1100, 900],
  test_length: 400,
  test_hertz: 880.00,
  kerf: 2,
  diameter: 20,
  scale: :major,
  mood: :radiant,
  size: 15,
  count: 4,
}

// A visit that finds this text in the browser's storage.
pub fn open_saved(key: Str, text: Str) -> BrowserTab {
  tab = open_blank_tab()
  tab.store(:local, key, text, is_heard: false)
  tab.visit("/")
  tab
}

pub fn open_with(saved: Design) -> BrowserTab { open_saved("design", json.encode(saved)) }

pub fn reload_with(tab: BrowserTab, key: Str, text: Str) {
  tab.store(:local, key, text, is_heard: false)
  tab.reload()
}

// Another tab saves a job on the sample, and this one doesn't hear of it. Returns what's saved.
pub fn save_unheard_job(tab: BrowserTab, entries: [Entry]) -> Text {
  saved = json.encode(cutting(entries))
  tab.store(:local, "design", saved, is_heard: false)
  saved
}

// These are older links, which have no checksum.
pub fn link_carrying(text: Str) -> Text { "/?chime={codec.base64_url(text)}" }

pub fn link_to(shared: Design) -> Text { link_carrying(json.encode(shared)) }

pub fn enter(tab: BrowserTab, field: Str, text: Str) {
  tab.type(field, text)
  tab.press_in(field, "enter")
}

// `screen` writes each button as "[Major]", "[Major, on]" or "[Major, disabled]".
pub fn enabled_buttons(tab: BrowserTab) -> List<Text> {
  tab.screen()
    .split('[')
    .list()[1..]
    .map(part => Text(part.cut(']').0.replace(", on", "")))
    .filter(button => not button.ends_with(", disabled"))
}

// The cells under a heading in the table of tubes.
pub fn column(tab: BrowserTab, heading: Str) -> List<Text> {
  at = tab.texts(css(".tubes thead th")).find(heading) else panic("no such column")
  tab.texts(css(".tubes tbody tr > :nth-child({at + 1})"))
}

// A dial's large figure and its small line.
pub fn dial(tab: BrowserTab, id: Str) -> List<Text> {
  tab.texts(css("#{id}-dial :is(strong, small)"))
}

// How many millimeters of pipe each design in Set aside has.
pub fn shelved_pipe(tab: BrowserTab) -> List<Text> {
  tab.texts(css("#shelf small")).map(line => Text(line.cut(' ').0))
}

pub fn start_cutting(chosen: Design = Design {}) -> BrowserTab {
  tab = open_with(chosen)
  tab.click("Start cutting")
  tab
}

pub fn saw(tab: BrowserTab, note: Str, length: Int) {
  tab.type("Sawn length of {note}", "{length}")
  tab.click("Mark sawn: {note}")
}

// What a tube's card says of it, and then its advice.
pub fn card(tab: BrowserTab, number: Int) -> List<Text> {
  tab.texts(css("#tube-{number} :is(.state, .advice)"))
}

// What the cutting plan says of each piece.
pub fn accounts(tab: BrowserTab) -> List<Text> { tab.texts(css(".sums > *")) }

// F4 is sawn at 663 mm, measured at 346 Hz and trimmed to 660 mm, all by the page's buttons.
pub fn tune_f4(tab: BrowserTab) {
  enter(tab, "Cut long by", "6")
  tab.click("Start cutting")
  tab.click("Mark sawn: F4")
  tab.type("Measured pitch of F4", "346")
  tab.click("Enter pitch of F4")
  tab.type("Trimmed length of F4", "660")
  tab.click("Enter trim of F4")
}

pub const roomy = Design { ..fanfare, stock: [9000] }
pub const one_long_piece = Design { stock: [6000] }

// F4 is sawn as planned and measured at 354 Hz, and the rest are sized from it.
pub fn size_from_f4(tab: BrowserTab) {
  tab.click("Mark sawn: F4")
  enter(tab, "Measured pitch of F4", "354")
  tab.click("Size the rest from this: F4")
}

// What the page says in the job's section about a press that it hasn't carried out.
pub fn refusals(tab: BrowserTab) -> List<Text> { tab.texts(css("#job [role=alert]")) }

// Its notes are C4, E4, G4 and A4.
pub const thin_pipe = Design { ..one_long_piece, test_length: 100, test_hertz: 300.00, size: 0 }

// By what she measures, those are 96, 85, 78 and 74 mm.
pub fn size_thin_pipe(tab: BrowserTab) {
  saw(tab, "C4", 107)
  enter(tab, "Measured pitch of C4", "209.63")
  tab.click("Size the rest from this: C4")
}

// What the page says of the measurement in use.
pub fn sizing(tab: BrowserTab) -> List<Text> { tab.texts(css("#sizing")) }

pub const from_f4 = "The rest are sized from F4, at 657 mm and 354.00 Hz."
