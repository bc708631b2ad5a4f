import test_tabs { BrowserTab, css, open_tab, wait }
import ./helpers { good, open_empty_lab, open_quarantining, step, submit, withdraw }

with test_tabs

test "choosing another kind of day asks first, and Escape keeps the day" {
  tab = open_empty_lab()
  submit(tab, [good])
  step(tab, 5)
  tab.type("Kind of day", "Heatwave")
  expect tab.count(css("dialog")) == 1 and tab.is_focused("Keep this day")
  tab.press("escape")
  expect tab.value("Kind of day") == "empty" and tab.texts(css("#time")) == ["09:05"]
  step(tab, 3)
  expect tab.texts(css("#log .at, #log .words")) == ["09:08", "Accepted #1."]

  tab.type("Kind of day", "Heatwave")
  tab.click("Leave it")
  expect tab.value("Kind of day") == "heatwave" and tab.texts(css("#time")) == ["09:00"]
  expect tab.is_visible("Day 1")
  tab.click("Another day")
  expect tab.count(css("dialog")) == 0 and tab.is_visible("Day 2")
}

type Exit = kind_of_day | another_day | replay
type Deed = submission | withdrawal | policy | square | duty | model | flakiness | alarm_limit

fn leave(tab: BrowserTab, exit: Exit) {
  match exit {
    :kind_of_day => tab.type("Kind of day", "Heatwave")
    :another_day => tab.click("Another day")
    :replay => tab.click("Replay this day")
  }
}

fn play(tab: BrowserTab, deed: Deed) {
  match deed {
    :submission => submit(tab, [good])
    :withdrawal => withdraw(tab, 1)
    :policy => tab.type("Retries", "2")
    :square => {
      tab.click("What if?")
      wait(1s)
      tab.click(css(".square:has(.star)"))
    }
    :duty => tab.type("Duty of Lark 2", "Front only")
    :model => tab.click("Heron")
    :flakiness => tab.type("Flakiness of Lark 1", "30")
    :alarm_limit => tab.type("Quarantine after", "2 false alarms")
  }
}

// It's 09:02 and #1 is being tested, but the owner submitted it on an earlier try of the day.
fn open_unplayed_day() -> BrowserTab {
  tab = open_empty_lab()
  submit(tab, [good])
  tab.click("Finish the day")
  tab.click("Try this day again")
  tab.click("X-ray")
  step(tab, 2)
  tab
}

test "whatever has been played, each way out asks, and declining changes nothing" {
  set_time_limit(120s)
  tab = open_unplayed_day()
  play(tab, Deed.all[each(0..Deed.all.size)])
  before = tab.screen()
  for exit in Exit.all {
    leave(tab, exit)
    expect tab.count(css("dialog")) == 1 and tab.is_focused("Keep this day")
    tab.press(if exit == :replay { "enter" } else { "escape" })
    expect tab.screen() == before
  }
}

test "going ahead opens the day that was asked for" {
  (exit, scenario, day, waiting): (Exit, Str, Str, Text) = each(
    (:kind_of_day, "heatwave", "Day 1", "10"),
    (:another_day, "empty", "Day 2", "0"),
    (:replay, "empty", "Day 1", "1"),
  )
  tab = open_unplayed_day()
  play(tab, :withdrawal)
  leave(tab, exit)
  tab.click("Leave it")
  expect tab.value("Kind of day") == scenario and tab.is_visible(day)
  expect tab.texts(css("#time, #waiting .amount")) == ["09:00", waiting]
}

test "a day that hasn't been played, or has closed, is left at once" {
  tab = open_unplayed_day()
  if each(true, false) {
    play(tab, :policy)
    tab.click("Finish the day")
    play(tab, :duty)
  }

  leave(tab, Exit.all[each(0..Exit.all.size)])
  expect tab.count(css("dialog")) == 0 and tab.texts(css("#time")) == ["09:00"]
}

test "the clock and the keys wait for the answer, and then the clock goes on" {
  tab = open_empty_lab()
  submit(tab, [good])
  tab.click("Play")
  tab.click("Another day")
  tab.press("n")
  wait(5s)
  tab.press("escape")
  expect tab.texts(css("#time")) == ["09:00"] and tab.is_visible("Day 1")
  wait(2100ms)
  expect tab.texts(css("#time")) == ["09:02"]
}

test "a release alone makes a day count as played" {
  tab = open_quarantining(["Lark 1"])
  submit(tab, [good])
  tab.click("Finish the day")
  tab.click("Try this day again")
  step(tab, 8)
  is_released = each(true, false)
  if is_released { tab.click("Release Lark 1") }
  tab.click("Another day")
  expect tab.count(css("dialog")) == Int(is_released)
}

test "trying a change again makes a day count as played, and replaying the day leaves that out" {
  set_time_limit(120s)
  tab = open_tab("/")
  tab.click("Pause")
  tab.click("Changes")
  tab.click("Change 9")
  expect tab.texts(css(".inspector .verdict p"))[0].starts_with("Rejected at 09:16.")
  tab.click("Try it again")
  tab.click("Close")
  expect tab.is_focused("Change 9")
  tab.click("Replay this day")
  tab.click("Leave it")
  tab.click("Finish the day")
  expect tab.texts(css("#yours p"))
    == ["1 h 05 average wait", "91 wasted runs", "4 innocents rejected", "0 new tries"]

  tab.click("Change 9")
  expect tab.texts(css(".inspector footer button")) == ["Close"]
}
