import test_tabs { css, open_tab, role, wait }

with test_tabs

test "the page opens mid-morning with batches under test, and the clock runs until it's paused" {
  tab = open_tab("/")
  expect tab.texts(css("#time")) == ["10:40"] and tab.count(css(".batch")) > 0
  wait(3100ms)
  expect tab.texts(css("#time")) == ["10:43"]
  tab.click("16×")
  wait(1010ms)
  tab.click("Pause")
  wait(5s)
  expect tab.texts(css("#time")) == ["10:59"]
}

test "a step stops the clock, and a replay goes back to the opening" {
  tab = open_tab("/")
  tab.click("Step one minute")
  wait(5s)
  expect tab.texts(css("#time")) == ["10:41"]
  tab.click("Replay this day")
  expect tab.texts(css("#time")) == ["09:00"]
}

test "the clock stops when the day is over, and runs again on the next" {
  tab = open_tab("/")
  tab.type("Kind of day", "Empty lab")
  tab.click("Finish the day")
  wait(5s)
  expect tab.texts(css("#time")) == ["17:00"] and tab.is_disabled("Step one minute")
  tab.click("Another day")
  wait(2100ms)
  expect tab.is_visible("Day 2") and tab.texts(css("#time")) == ["09:02"]
}

test "the keys do what the guide says" {
  tab = open_tab("/")
  tab.click("Replay this day")
  tab.press("n")
  wait(3s)
  expect tab.texts(css("#time")) == ["09:01"]
  tab.press("x")
  expect tab.count(css(".flakiness")) == 12
  tab.press("p")
  wait(2100ms)
  tab.press("?")
  wait(3s)
  expect tab.is_visible("How the lab works") and tab.texts(css("#time")) == ["09:03"]
  tab.click("Close")
  expect tab.count(role(:dialog)) == 0
}
