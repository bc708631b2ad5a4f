import test_tabs { css }
import ./helpers { open_empty_lab, open_hunt, open_new_try, percent_of, step, withdraw }

with test_tabs

test "the charts show the queue's length and each wait" {
  tab = open_hunt()
  tab.click("Waits")
  tab.click("Finish the day")

  // The scale goes to 10, and the queue falls from 4 to 2, 1 and 0.
  expect tab.attribute(css(".area"), "d") == "M0 10 H0 V6 H12 V8 H18 V9 H26 V10 H480 V10"
  expect tab.texts(css(".scale span")) == ["10", "5", "0", "30", "15", "0"]

  // #3 waited 18 minutes, on a chart that's 480 minutes wide and 30 high.
  expect tab.count(css(".field .dot")) == 4
  expect percent_of(tab, ".field .rejected", "left") == "3.8"
  expect percent_of(tab, ".field .rejected", "bottom") == "60.0"
}

test "a change of setting is marked at its time, even on empty charts" {
  tab = open_empty_lab()
  tab.click("Waits")
  step(tab, 12)
  tab.type("Retries", "2")
  expect tab.count(css(".field .dot")) == 0
  expect percent_of(tab, ".field:has(svg) .setting", "left") == "2.5"
}

test "a submission that's tried again is in each chart once, from when it was first submitted" {
  tab = open_new_try()
  tab.click("Waits")
  expect tab.count(css(".field .dot")) == 2
  tab.click("Finish the day")
  expect tab.attribute(css(".area"), "d")
    == "M0 10 H0 V9 H10 V8 H18 V9 H30 V8 H38 V9 H50 V10 H480 V10"
  expect tab.count(css(".field .dot")) == 3 and tab.count(css(".field .rejected")) == 0
  expect tab.count(css(".dot[data-tip='#4 waited 50 min']")) == 1
  expect tab.attribute(css(".field:has(svg) .setting"), "data-tip")
    == "You chose to quarantine a phone after 1 false alarm."
}

test "once its new try is withdrawn, a submission is in each chart until its rejection" {
  tab = open_new_try()
  step(tab, 2)
  withdraw(tab, 4)
  tab.click("Waits")
  tab.click("Finish the day")
  expect tab.attribute(css(".area"), "d")
    == "M0 10 H0 V9 H6 V10 H10 V9 H18 V10 H30 V9 H38 V10 H480 V10"
  expect tab.count(css(".field .dot")) == 3
  expect tab.attribute(css(".field .rejected.wronged"), "data-tip") == "#1 waited 6 min"
}
