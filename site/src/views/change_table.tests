import test_tabs { css }
import ./helpers { open_empty_lab, open_every_fate, open_frame_up, open_hunt, open_new_try, step }

with test_tabs

test "the table has each change's wait and verdict, and opens its story" {
  tab = open_hunt()
  step(tab, 20)
  tab.click("Changes")
  expect tab.texts(css("td:nth-child(5)")) == ["12 min", "12 min", "18 min", "20 min"]
  expect tab.texts(css("td:nth-child(6)")) == ["Accepted", "Accepted", "Rejected", "Waiting"]
  tab.click(css("td .rejected"))
  expect tab.is_visible("It's broken on every model.")
}

test "the table tells every fate apart" {
  tab = open_every_fate()
  tab.click("Changes")
  expect tab.texts(css("td:nth-child(6)"))
    == ["Withdrawn", "Rejected", "Rejected", "Accepted with a bug", "Accepted", "Waiting"]
}

test "the table marks an innocent" {
  tab = open_frame_up()
  tab.click("Finish the day")
  tab.click("Changes")
  expect tab.texts(css("td:nth-child(6)")) == ["Rejected, but innocent"]
}

test "an empty table says so" {
  tab = open_empty_lab()
  tab.click("Changes")
  expect tab.is_visible("Nothing has been submitted yet.")
}

test "the table has a row for each try" {
  set_time_limit(120s)
  tab = open_new_try()
  tab.click("Changes")
  expect tab.texts(css("td:nth-child(5)")) == ["6 min", "8 min", "8 min", "38 min"]
  expect tab.texts(css("td:nth-child(6)"))
    == ["Rejected, tried again", "Accepted", "Accepted", "Waiting"]
  expect not tab.overflows_horizontally(css("td:nth-child(6), td:nth-child(6) *"))
}
