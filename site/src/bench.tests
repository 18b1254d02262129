import test_tabs { css, open_tab }
import ./helpers { accounts, column, enter, fanfare, open_with, save_unheard_job }

with test_tabs

test "two tabs keep each other's changes" {
  (first, second) = (open_with(fanfare), open_tab("/"))
  first.type("Length of another piece", "350")
  second.click("Remove piece A")
  first.click("Add piece")
  enter(second, "Saw loss per cut", "1")
  expect second.texts(css(".sums b")) == ["A · 900 mm", "B · 350 mm"]
  expect column(first, "Length") == column(second, "Length")
}

test "two tabs keep each other's cuts" {
  set_time_limit(120s)
  (first, second) = (helpers.start_cutting(), open_tab("/"))
  first.type("Sawn length of F4", "660")
  second.type("Sawn length of G5", "440")
  first.click("Mark sawn: F4")
  second.click("Mark sawn: G5")
  expect accounts(first) == accounts(second)
  expect [1, 6].map(number => column(first, "Length")[number - 1]) == ["660 mm", "440 mm"]
}

test "a tab that hasn't heard of the job can't change its notes or its pieces" {
  set_time_limit(120s)
  tab = open_tab("/")
  unheard = save_unheard_job(tab, [])
  tab.click(each("Hijaz", "Remove piece A"))
  expect tab.stored(:local, "design") == unheard
}
