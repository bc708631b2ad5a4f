import test_tabs { css }
import ./helpers { broken, good, open_empty_lab, open_every_fate, open_frame_up, step, submit }

with test_tabs

test "only the X-ray shows which changes are broken and which clash" {
  tab = open_empty_lab()
  submit(tab, [good, broken, "Two that only fail together"])
  expect tab.count(css(".mark")) == 0 and tab.count(css(".flakiness")) == 0
  tab.click("X-ray")
  expect tab.texts(css(".change:has(.bug)")) == ["2"]
  expect tab.texts(css(".change:has(.clash)")) == ["3", "4"]
  expect tab.count(css(".flakiness")) == 12
}

test "two flaky phones get an innocent change rejected" {
  tab = open_frame_up()
  expect tab.texts(css(".lark_2 .flakiness small")) == ["100% flaky"]
  step(tab, 8)
  expect tab.texts(css(".wronged")) == ["1"]
  expect tab.texts(css("#innocents dd")) == ["1", "Out of 1 rejection"]

  // The lab never found out that these failures were false.
  expect tab.count(css(".alarms.some")) == 0
}

test "a retry saves the innocent change, and the flaky phones are shown up" {
  tab = open_frame_up()
  tab.type("Retries", "1")
  step(tab, 12)
  expect tab.texts(css("#settled .accepted")) == ["1"]
    and tab.texts(css("#innocents .amount")) == ["0"]
  expect tab.texts(css(".lark .alarms"))
    == ["1 false alarm", "1 false alarm", "0 false alarms", "0 false alarms"]
}

test "a chip is marked with its own fate, and no other" {
  tab = open_every_fate()
  expect tab.texts(css(".change.withdrawn")) == ["1"]
  expect tab.texts(css(".change.rejected")) == ["2", "3"]
  expect tab.texts(css(".change.accepted")) == ["4", "5"]
}
