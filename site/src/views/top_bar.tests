import test_tabs { css }
import ./helpers { good, open_empty_lab, step, submit }

with test_tabs

test "choosing another kind of day asks first, and Escape keeps the day" {
  tab = open_empty_lab()
  submit(tab, [good])
  step(tab, 5)
  tab.type("Kind of day", "Heatwave")
  expect tab.count(css("dialog")) == 1 and tab.is_focused("Keep this day")
  tab.press("escape")
  expect tab.value("Kind of day") == "empty" and tab.texts(css("#time")) == ["09:05"]
  step(tab, 3)
  expect tab.texts(css("#log .at, #log .words")) == ["09:08", "Accepted #1."]

  tab.type("Kind of day", "Heatwave")
  tab.click("Leave it")
  expect tab.value("Kind of day") == "heatwave" and tab.texts(css("#time")) == ["09:00"]
  expect tab.is_visible("Day 1")
  tab.click("Another day")
  expect tab.count(css("dialog")) == 0 and tab.is_visible("Day 2")
}
