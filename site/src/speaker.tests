import test_tabs { css, open_tab, wait }
import ./helpers {
  column, enter, fanfare, one_long_piece, open_with, saw, size_from_f4, start_cutting, tune_f4,
}
import ./rules/design { Design }

pub data Ear {}

pub Ear is Speaker {
  fn ring(self, _partials: [Partial], _pan: F64, _is_pressed: Bool) {}
  fn wake(self) {}
  fn blow(self, _wind: F64) {}
  fn damp(self) {}
}

// The pitches of 566, 504, 462 and 400 mm. The notes themselves start at 440,000.
const fanfare_pitches = [439_511, 554_295, 659_657, 880_000]

// Four more tubes, of 356, 327, 308 and 283 mm, make the largest set.
const full_fanfare = Design { ..fanfare, stock: [9000], count: 8 }
const full_pitches: List<Int> = fanfare_pitches + [1_110_970, 1_316_761, 1_484_230, 1_758_044]

pub fn heard() -> List<Int> { Speaker.ring.calls.map(call => call.args.partials[0].pitch) }

test "the breeze is silent until asked for, plays the plan's pitches, and can be hushed"
    with test_tabs, Speaker = Ear {} {
  tab = open_with(fanfare)
  tab.set_frame_rate(10)
  wait(10s)
  expect heard().is_empty() and Speaker.blow.calls.is_empty()
  tab.click("Hear it in the breeze")
  wait(30s)
  expect Set.of(heard()) == Set.of(fanfare_pitches)
  tab.click("Hush")
  count = heard().size
  wait(10s)
  expect heard().size == count and Speaker.blow.calls.last()?.args.wind == 0.0
}

test "a button rings its own tube, even while the breeze is hushed"
    with test_tabs, Speaker = Ear {} {
  tab = open_with(fanfare)
  tab.click("Ring C♯5")
  tab.click("Ring A4")
  expect heard() == [554_295, 439_511]
}

test "each of eight tubes is rung by its button, its key and its picture"
    with test_tabs, Speaker = Ear {} {
  tab = open_with(full_fanfare)
  for note in ["A4", "C♯5", "E5", "A5", "C♯6", "E6", "F♯6", "A6"] { tab.click("Ring {note}") }
  expect heard() == full_pitches
  for number in 1..=8 { tab.press("{number}") }
  expect heard()[8..] == full_pitches

  // Some tubes hang behind others, where a pointer can't reach their middles.
  wait(100ms)
  for nth in 1..=8 {
    tab.fire_event(css(".scene :nth-child({nth} of .tube)"), "click")
  }

  expect heard()[16..].sorted() == full_pitches
}

test "the breeze alone rings each of eight tubes, from where it hangs"
    with test_tabs, Speaker = Ear {} {
  tab = open_with(full_fanfare)
  tab.set_frame_rate(10)
  for number in 1..=8 { tab.press("{number}") }
  tab.type("Breeze", "4")
  tab.click("Hear it in the breeze")
  wait(2s)  // By now the page has played every note in turn, which mustn't count.
  count = heard().size
  wait(20s)
  expect Set.of(heard()[count..]) == Set.of(full_pitches)
  placed = Speaker.ring.calls.map(call => (call.args.partials[0].pitch, call.args.pan))
  expect placed[count..].all(strike => placed[..8].has(strike))
}

test "in a set that was moved or lost notes, each tube rings as the length in its row would"
    with test_tabs, Speaker = Ear {} {
  set_time_limit(120s)
  tab = open_with(Design { ..full_fanfare, test_length: 333, test_hertz: 1234.56 })

  // At the top of the range, 3 to 8 tubes take about 610, 880, 1,170, 1,460, 1,870 and 2,070 mm.
  for (whole, count) in [(700, 3), (1000, 4), (1300, 5), (1600, 6), (1950, 7), (2300, 8)] {
    enter(tab, "Length of piece A", "{whole}")
    lengths = column(tab, "Length").map(cell => cell.cut(' ').0.to_int() else panic("not a length"))
    expect lengths.size == count
    rung = heard().size
    for number in 1..=8 { tab.press_in("Mood", "{number}") }
    expect heard()[rung..] == lengths.map(length => 1_234_560 * 333 * 333 / (length * length))
  }
}

test "a tube rings with its overtones, in the chosen metal" with test_tabs, Speaker = Ear {} {
  open_with(Design { ..full_fanfare, metal: :copper }).press("8")
  partials = Speaker.ring.calls[0].args.partials
  expect partials.map(partial => partial.pitch / 1000) == [1758, 4845, 4850, 9500, 15_704]
  expect (partials[0].gain, partials[0].fade_seconds) == (0.65, 1.3)
}

test "a chime that regrows while it's heard plays its new notes in order"
    with test_tabs, Speaker = Ear {} {
  tab = open_with(fanfare)
  tab.set_frame_rate(10)
  tab.click("Hear it in the breeze")
  tab.type("Breeze", "0")
  wait(15s)
  (rung, damped) = (heard().size, Speaker.damp.calls.size)
  enter(tab, "Length of piece A", "1073")
  wait(2s)

  // These are the pitches of 550, 490, 449 and 389 mm.
  expect heard()[rung..] == [465_454, 586_422, 698_409, 930_472]
  expect Speaker.damp.calls.size == damped + 1
}

test "asking for the breeze in still air starts one" with test_tabs, Speaker = Ear {} {
  tab = open_with(fanfare)
  tab.type("Breeze", "0")
  tab.click("Hear it in the breeze")
  expect tab.is_visible("Gentle")
}

test "the sound stops if the chime goes" with test_tabs, Speaker = Ear {} {
  tab = open_with(fanfare)
  tab.click("Hear it in the breeze")
  wait(500ms)
  tab.click("Remove piece A")
  tab.click("Remove piece A")
  count = heard().size
  wait(2s)
  expect heard().size == count and Speaker.blow.calls.last()?.args.wind == 0.0
}

test "the test piece is played back, and the metal changes its ring but not its pitch"
    with test_tabs, Speaker = Ear {} {
  tab = open_with(fanfare)
  enter(tab, "Test pitch", "901.25")
  tab.click(css("#test-note"))
  tab.type("Metal", "Copper")
  tab.click(css("#test-note"))
  expect heard() == [901_250, 901_250]
  expect Speaker.ring.calls.map(call => call.args.partials[0].fade_seconds) == [2.6, 1.3]
}

test "a number key rings its tube, unless it's typed in a field" with test_tabs, Speaker = Ear {} {
  tab = open_with(fanfare)
  tab.press("3")
  tab.press("5")
  tab.press_in("Mood", "1")
  tab.press_in("Test length", "2")
  expect heard() == [659_657, 439_511]
}

test "a number key that's held down rings its tube once" with test_tabs, Speaker = Ear {} {
  tab = open_with(fanfare)
  tab.key_down("3")
  for _ in 0..3 { tab.key_repeat("3") }
  expect heard() == [659_657]
}

test "wherever the focus is, a key rings nothing more for being held"
    with test_tabs, Speaker = Ear {} {
  set_time_limit(120s)
  tab = open_with(full_fanfare)
  tab.focus(each("Ring A4", "Mood", css("#test-note")))
  for key in ["1", "2", "3", "4", "5", "6", "7", "8", "enter", "space"] {
    tab.key_down(key)
    count = heard().size
    tab.key_repeat(key)
    expect heard().size == count
    tab.key_up(key)
  }

  expect heard()[..8] == full_pitches
}

test "a tube in the picture rings when it's clicked" with test_tabs, Speaker = Ear {} {
  tab = open_with(fanfare)
  wait(100ms)
  tab.click(css(".scene g.tube:first-of-type"))  // The longest hangs at the back.
  expect heard() == [439_511]
}

test "the breeze goes on ringing in a hidden tab" with test_tabs, Speaker = Ear {} {
  tab = open_with(fanfare)
  tab.click("Hear it in the breeze")
  wait(2s)
  tab.hide()
  count = heard().size
  wait(30s)
  expect heard().size > count + 10
}

test "a striker that's swept to the right rings the tube that hangs there"
    with test_tabs, Speaker = Ear {} {
  tab = open_with(fanfare)
  tab.click("Hear it in the breeze")
  tab.type("Breeze", "0")
  tab.set_frame_rate(10)
  tab.point_at(css(".foreground"), -190.0, 200.0)
  wait(15s)
  count = heard().size
  tab.point_at(css(".foreground"), 190.0, 200.0)
  wait(1s)
  expect heard()[count] == 659_657 and Speaker.ring.calls[count].args.pan > 0.5
}

test "a real browser takes all of the sounds" with test_tabs {
  tab = open_with(fanfare)
  tab.point_at("Hear it in the breeze", 100.0, 20.0)  // This step needs Chromium.
  tab.pointer_down()
  tab.pointer_up()
  wait(1s)
  tab.click("Hush")
  tab.click("Ring A5")
  expect tab.browser_messages().is_empty()
}

test "a sawn tube is heard as it now is, after each entry and each Undo"
    with test_tabs, Speaker = Ear {} {
  set_time_limit(120s)
  tab = open_tab("/")
  tune_f4(tab)
  tab.click("Ring A4")
  for _ in 0..3 {
    tab.click("Hear F4")
    tab.click("Undo")
  }

  tab.click("Ring F4")

  // A4 is unsawn. F4 is trimmed, then only measured, then only sawn, and then unsawn.
  expect heard() == [440_412, 349_152, 346_000, 342_881, 349_172]
}

test "a resized tube is heard at its finished length, by the measurement in use"
    with test_tabs, Speaker = Ear {} {
  set_time_limit(120s)
  tab = start_cutting(Design { ..one_long_piece, allowance: 6 })
  size_from_f4(tab)
  tab.click("Hear A4")
  tab.click("Undo")
  tab.click("Hear A4")

  // F4 was 663 mm when it rang at 354 Hz, so A4 is to be 595 mm.
  expect heard() == [354_000 * 663 * 663 / (595 * 595), 440_412]
}

test "the breeze rings every tube of a job, including one that needs pipe"
    with test_tabs, Speaker = Ear {} {
  set_time_limit(120s)
  tab = start_cutting(Design { stock: [3201] })
  tab.set_frame_rate(10)
  saw(tab, "A4", 600)
  expect column(tab, "From")[5] == "needs pipe"
  tab.type("Breeze", "4")
  tab.click("Hear it in the breeze")
  wait(2s)
  count = heard().size
  wait(20s)
  lengths = [657, 600, 537, 507, 465, 438]
  expect Set.of(heard()[count..]) == Set.of(lengths.map(it => 942_000 * 400 * 400 / (it * it)))
}
