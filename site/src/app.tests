import test_tabs { BrowserTab, css, open_tab, role, wait }
import ./views/helpers { broken, expect_whole_hours, good, open_empty_lab, step_to, story, submit }

with test_tabs

test "the page opens mid-morning with batches under test, and the clock runs until it's paused" {
  tab = open_tab("/")
  expect tab.texts(css("#time")) == ["10:30"] and tab.count(css(".screen.running")) == 9
  wait(3100ms)
  expect tab.texts(css("#time")) == ["10:33"]
  tab.click("16×")
  wait(1010ms)
  tab.click("Pause")
  wait(5s)
  expect tab.texts(css("#time")) == ["10:49"]
}

test "the hunt in README.md goes as it's shown" {
  tab = open_empty_lab()
  submit(tab, [good, good, broken, good])
  step_to(tab, "09:26")
  expect story(tab) == [
    "09:04 #1–4 failed, and was split in two.",
    "09:12 Accepted 2 changes, #1–2.",
    "09:12 #3–4 failed, and was split in two.",
    "09:18 Rejected #3, and threw away 5 runs.",
    "09:26 Accepted #4.",
  ]
  tab.click(css("#queue .change", text: "3"))
  expect tab.texts(css(".witnesses li")) == ["Lark 3 at 09:16", "Heron 3 at 09:18"]
}

test "a step stops the clock, and a replay goes back to the opening" {
  tab = open_tab("/")
  tab.click("Step one minute")
  wait(5s)
  expect tab.texts(css("#time")) == ["10:31"]
  tab.click("Replay this day")
  expect tab.texts(css("#time")) == ["09:00"]
}

test "the clock stops when the day is over, and runs again on the next" {
  tab = open_tab("/")
  tab.type("Kind of day", "Empty lab")
  tab.click("Finish the day")
  wait(5s)
  expect tab.texts(css("#time")) == ["17:00"] and tab.is_disabled("Step one minute")
  tab.click("Another day")
  wait(2100ms)
  expect tab.is_visible("Day 2") and tab.texts(css("#time")) == ["09:02"]
}

test "at the end of a full day, the log, the timeline and the figures agree on the rejections" {
  tab = open_tab("/")
  tab.click("Finish the day")
  logged = tab.texts(css("#log .words"))
    .reversed()
    .filter_map(line => line.strip_prefix("Rejected ").map(rest => "{rest.cut(',').0}"))

  // The day has seven bugs and two clashes, and flaky phones may add to them.
  expect logged.size >= 9 and tab.texts(css(".timeline .verdict span")) == logged
  expect tab.texts(css("#innocents .note")) == ["Out of {logged.size} rejections"]
  expect tab.texts(css("#accepted .amount")) == ["{220 - logged.size}"]
}

test "an ordinary day goes as ever with Never, and adds up and fits the page with quarantine" {
  set_time_limit(120s)
  tab = open_tab("/")
  tab.click("Finish the day")
  expect tab.texts(css(".amount")) == ["1 h 05", "91", "4", "207", "0", "0"]

  tab.type("Quarantine after", "3 false alarms")
  tab.click("Try this day again")
  tab.click("Finish the day")
  accepted = tab.texts(css("#accepted .amount"))[0].to_int() else panic("it isn't a number")
  expect tab.texts(css("#innocents .note")) == ["Out of {220 - accepted} rejections"]
  expect tab.texts(css("#waiting dd")) == ["0", "220 submitted so far"]

  held: List<Text> = ["Lark 3", "Heron 3", "Dodo 1"]
  expect tab.texts(css(".rack li:has(.held) .handset b")) == held
  expect tab.texts(css(".stand-in b")) == held and tab.texts(css(".names .held")) == held
  for width in [1440, 390] {
    tab.resize(width, 900)
    expect_whole_hours(tab)
    expect not tab.overflows_horizontally(css("html, .rack :is(li, small, select), .names span"))
  }
}

test "the keys do what the guide says" {
  tab = open_tab("/")
  tab.click("Replay this day")
  tab.press("n")
  wait(3s)
  expect tab.texts(css("#time")) == ["09:01"]
  tab.press("x")
  expect tab.count(css(".flakiness")) == 12
  tab.press("p")
  wait(2100ms)
  tab.press("?")
  wait(3s)
  expect tab.is_visible("How the lab works") and tab.texts(css("#time")) == ["09:03"]
  tab.click("Close")
  expect tab.count(role(:dialog)) == 0
}

test "N steps a minute and leaves quarantine on, just after that has been chosen" {
  set_time_limit(120s)
  tab = open_tab("/")
  tab.click("Pause")
  tab.type("Kind of day", "Heatwave")
  tab.type("Quarantine after", "3 false alarms")
  wait(2s)
  expect tab.is_focused("Quarantine after")
  tab.press("n")
  expect tab.value("Quarantine after") == "3" and tab.texts(css("#time")) == ["09:01"]
  tab.click("Finish the day")
  expect tab.texts(css("#innocents .amount, #new-tries .amount")) == ["2", "11"]
}

// Presses each of the Guide's keys, and leaves the lab paused with the X-ray off.
fn expect_keys_work(tab: BrowserTab) {
  time = tab.texts(css("#time"))
  tab.press("n")
  expect tab.texts(css("#time")) > time
  for is_on in [true, false] {
    tab.press("x")
    tab.press("p")
    expect tab.is_visible(css(".flakiness")) == is_on and tab.is_visible("Pause") == is_on
  }

  tab.press("?")
  expect tab.is_visible("How the lab works")
  tab.press("escape")
}

test "on every list, slider and checkbox, the guide's keys do what it says and nothing else" {
  set_time_limit(240s)
  tab = open_empty_lab()
  submit(tab, [good])
  tab.type("Quarantine after", "3 false alarms")

  // In a narrow window, the table has a list of its own.
  tab.resize(600, 800)
  tab.click("Changes")
  tab.focus("Kind of day")
  field = css(":is(select, input:not([type=search])):focus")
  var lists_left = tab.count(css("select"))
  expect lists_left == 15
  while lists_left > 0 {
    if tab.count(field) == 1 {
      (name, value) = (tab.name_of(field), tab.value(field))

      // The Guide shows its keys as capitals.
      for key in ["shift+n", "shift+x", "shift+p"] { tab.press(key) }
      expect tab.value(field) == value
      expect_keys_work(tab)
      expect (tab.name_of(field), tab.value(field)) == (name, value)
      lists_left -= tab.count(css("select:focus"))
    }

    tab.press("tab")
  }

  expect tab.texts(css("#log .words"))
    == ["Accepted #1.", "You chose to quarantine a phone after 3 false alarms."]
}

test "the arrows and other letters still work a list, and the guide's keys only type in the search" {
  tab = open_empty_lab()
  tab.press_in("Quarantine after", "down")
  expect tab.value("Quarantine after") == "1"
  tab.press_in("Duty of Lark 1", "f")
  expect tab.value("Duty of Lark 1") == "front_only"

  tab.click("Changes")
  search = css("input[type=search]")
  for key in ["n", "x", "p", "?", "shift+n"] { tab.press_in(search, key) }
  expect tab.value(search) == "nxp?N" and tab.texts(css("#time")) == ["09:00"]
  expect tab.is_visible("Play") and tab.count(css(".flakiness, dialog")) == 0
}

test "the page fits a phone, whichever tab is open" {
  set_time_limit(120s)
  tab = open_tab("/")
  tab.resize(360, 740)
  tab.click("X-ray")
  tab.type("Batch size", "12")
  tab.click("Finish the day")
  tab.click("Try this day again")
  wait(30s)
  tab.click("Pause")
  for section in ["Runs", "Waits", "Changes", "What if?"] {
    tab.click(section)
    expect not tab.overflows_horizontally(css("html"))
  }
}

test "clicking about at random breaks nothing" {
  set_time_limit(120s)
  tab = open_tab("/")
  tab.run_random_steps(150)
  expect tab.count(css("#time")) == 1
}
