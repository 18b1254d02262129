import random
import test_tabs { BrowserTab, css, open_tab, wait }
import ./helpers {
  accounts, column, enter, fanfare, link_carrying, link_to, one_long_piece, open_with, size_from_f4,
  start_cutting, tune_f4,
}
import ./rules/helpers as rule_helpers { made_possible }
import ./rules/job { Job }

with test_tabs

const bring_back = "Bring back design 1"

fn copied_address(tab: BrowserTab) -> Text {
  tab.click("Copy a link")
  link = tab.copied() else panic("nothing was copied")
  "/?{link.cut('?').1 else ""}"
}

test "a link opens the same chime in another browser, and later changes outlast a reload" {
  friend = open_tab(copied_address(open_with(fanfare)), browser: "friend")
  expect column(friend, "Length") == ["566 mm", "504 mm", "462 mm", "400 mm"]
  expect not friend.is_visible(bring_back)
  friend.type("Tubes", "3")
  friend.reload()
  expect column(friend, "Length") == ["566 mm", "504 mm", "462 mm"]
}

test "a design that a link replaced can be brought back" {
  tab = open_with(fanfare)
  address = copied_address(tab)
  enter(tab, "Test length", "333")
  tab.visit(address)
  expect tab.value("Test length") == "400"
  expect tab.is_visible("This chime is from the link. Yours is set aside.")
  tab.set_frame_rate(1)
  wait(1m)
  tab.click(bring_back)
  expect tab.value("Test length") == "333"
}

test "a design that a link replaced can still be brought back after a reload" {
  tab = open_with(fanfare)
  address = copied_address(tab)
  enter(tab, "Test length", "333")
  tab.visit(address)
  tab.reload()
  tab.click(bring_back)
  expect tab.value("Test length") == "333"
}

test "a link isn't opened if there's no room to keep her design" {
  tab = open_with(fanfare)
  address = copied_address(tab)
  enter(tab, "Test length", "333")
  tab.set_storage_full(true)
  tab.visit(address)
  expect tab.is_visible("That link wasn't opened, since there's no room to keep your design.")
  expect tab.value("Test length") == "333" and not tab.is_visible(bring_back)
}

type Step = measure | follow_link | peek_at_link | reload | go_back

// Each design is known by its test length. Only her own entry may take the place of one.
test "whatever links she opens, she can get back to every design as she left it" {
  set_time_limit(120s)
  var rng = random.new(each(0..8))
  tab = open_with(fanfare)
  tab.set_frame_rate(1)
  var owed = Set.of([tab.value("Test length")])
  for turn in 0..12 {
    link = "/{query_for(Design { ..fanfare, test_length: 500 + turn % 2 })}"
    match Step.all[rng.below(Step.all.size)] {
      :measure => {
        _ = owed.swap_remove(tab.value("Test length"))
        enter(tab, "Test length", "{300 + turn}")
      }
      :follow_link => tab.visit(link)
      :peek_at_link => open_tab(link).close()
      :reload => tab.reload()
      :go_back => if tab.is_visible(bring_back) { tab.click(bring_back) }
    }

    owed.add(tab.value("Test length"))
  }

  var found = Set<Text>()
  for _ in 0..owed.size {
    found.add(tab.value("Test length"))
    if tab.is_visible(bring_back) { tab.click(bring_back) }
  }

  expect found == owed
}

test "a damaged link changes nothing" {
  tab = open_with(fanfare)
  tab.visit(each(Text("/?chime=eyJzdG9"), link_carrying(`{"kerf":-5}`)))
  expect tab.is_visible("That link is damaged, so its chime couldn't be opened.")
  expect column(tab, "Length")[0] == "566 mm"
}

fn parameter(query: Str, name: Str) -> Text? { (try query.cut_text("{name}=").1).cut('&').0 }

test "a link with one wrong letter in its test pitch is turned down" {
  tab = open_with(fanfare)
  address = copied_address(tab)
  code = parameter(address, "chime") else panic("a link has a chime")
  tab.visit(address.replace(code, codec.base64_url(json.encode(fanfare).replace("880", "890"))))
  expect column(tab, "Length")[0] == "566 mm"
  expect tab.is_visible("That link is damaged, so its chime couldn't be opened.")
}

fn opened_by(query: Str) -> Design? {
  read_checked(try parameter(query, "chime"), parameter(query, "check"))
}

test "a link gives the design that was sent, and no other if it's damaged" (drawn: Design) {
  sent = made_possible(drawn)
  query = query_for(sent)
  expect opened_by(query) == sent
  for at in 0..query.size {
    for (lost, added) in [(1, "A"), (1, "x"), (0, "M"), (4, ""), (query.size, "")] {
      damaged = "{query[..at]}{added}{query[min(at + lost, query.size)..]}"
      if opened_by(damaged) is some(opened) { expect opened == sent }
    }
  }
}

test "an older link, which has no checksum, still opens" {
  tab = open_tab(link_to(fanfare))
  expect column(tab, "Length")[0] == "566 mm"
}

test "a link can't carry what the form would turn down" {
  expect read_checked(codec.base64_url(`{"stock":[1,12000],"kerf":20}`), none)
    == Design { stock: [1, 12_000], kerf: 20 }
  text = each(
    `{"stock":[0]}`,
    `{"stock":[12001]}`,
    `{"stock":[900.5]}`,
    `{"stock":[1,2,3,4,5,6,7,8,9,10,11,12,13]}`,
    `{"kerf":2.5}`,
    `{"kerf":21}`,
    `{"test_length":49}`,
    `{"test_hertz":19.99}`,
    `{"diameter":4}`,
    `{"size":37}`,
    `{"count":2}`,
    `{"count":9}`,
    `{"allowance":21}`,
    `{"job":{"notes":[65,69,72,74,77,79]}}`,
    `{"job":{"notes":[65,69,72,74,77,81],"entries":[]}}`,
    `{"job":{"notes":[65,69,72,74,77,79],"entries":[{"sawn":[69,2,899]}]}}`,
  )

  expect read_checked(codec.base64_url(text), none) is none
}

test "a link opens the same job in another browser, where its entries can be undone" {
  set_time_limit(120s)
  tab = open_tab("/")
  tune_f4(tab)
  friend = open_tab(copied_address(tab), browser: "friend")
  expect accounts(friend) == accounts(tab) and friend.texts(css("#job")) == tab.texts(css("#job"))
  expect column(friend, "Pitch")[0] == "349.2 Hz"
  friend.click("Undo")
  expect column(friend, "Pitch")[0] == "346.0 Hz"
}

test "a link carries the measurement in use" {
  set_time_limit(120s)
  tab = start_cutting(one_long_piece)
  size_from_f4(tab)
  friend = open_tab(copied_address(tab), browser: "friend")
  expect accounts(friend) == accounts(tab) and friend.texts(css("#job")) == tab.texts(css("#job"))
  expect column(friend, "Length")[1] == "589 mm"
}

test "a link sets her job aside, even one on the sample" {
  set_time_limit(120s)
  tab = open_tab("/")
  tab.click("Start cutting")
  tab.click("Mark sawn: F4")
  tab.visit("/{query_for(fanfare)}")
  expect not tab.is_disabled("Mood")
  tab.click(bring_back)
  expect column(tab, "From")[0] == "A, sawn"
}

test "a link whose job is impossible is damaged, though its checksum is right" {
  tab = open_with(fanfare)
  job = Job { notes: [65, 69, 72, 74, 77, 79], entries: [:sawn(69, 2, 899)] }
  tab.visit("/{query_for(Design { job })}")
  expect tab.is_visible("That link is damaged, so its chime couldn't be opened.")
  expect column(tab, "Length")[0] == "566 mm"
}
