import json
import test_tabs { BrowserTab, css, open_tab, wait }
import ./helpers { column }

with test_tabs

const cut_off = `{"stock":[2400,950],"test_len`

const design_notice = "Your saved design couldn't be read, so these are the sample's figures. "
  + "Enter your own pipe and test piece before you saw."

fn open_saved(key: Str, text: Str) -> BrowserTab {
  tab = open_tab("/")
  tab.store(:local, key, text, is_heard: false)
  tab.reload()
  tab
}

fn notices(tab: BrowserTab) -> List<Text> { tab.texts(css(".notice p")) }

test "a design that can't be read gives the sample, with a notice until she changes it" {
  tab = open_saved("design", each(cut_off, json.encode(Design {}).replace(`:6}`, `:9}`)))
  expect column(tab, "Length") == ["657 mm", "585 mm", "537 mm", "507 mm", "465 mm", "438 mm"]
  expect notices(tab) == [design_notice]
  tab.set_frame_rate(1)
  wait(1m)
  expect notices(tab) == [design_notice]
  tab.click("Hijaz")
  expect notices(tab) == []
  tab.reload()
  expect notices(tab) == []
}

test "a first visit has no notice" { expect notices(open_tab("/")) == [] }
