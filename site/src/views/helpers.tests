import test_tabs { BrowserTab, css, open_tab, wait }

// A paused lab at 09:00, with reliable phones and nothing submitted.
pub fn open_empty_lab() -> BrowserTab {
  tab = open_tab("/")
  tab.click("Pause")
  tab.type("Kind of day", "Empty lab")
  tab
}

pub fn submit(tab: BrowserTab, choices: [Str]) {
  for choice in choices {
    tab.click("Submit a change")
    tab.click(choice)
  }
}

pub fn step(tab: BrowserTab, minutes: Int) {
  for _ in 0..minutes { tab.click("Step one minute") }
}

// These phones then fail everything. The X-ray has to be off, and is left off.
pub fn make_flaky(tab: BrowserTab, phones: [Str]) {
  tab.click("X-ray")
  for phone in phones { tab.type("Flakiness of {phone}", "100") }
  tab.click("X-ray")
}

pub fn put_in_drawer(tab: BrowserTab, phones: [Str]) {
  for phone in phones { tab.type("Duty of {phone}", "In drawer") }
}

// Puts away the three phones of this model that are plugged in as the page opens.
pub fn put_model_in_drawer(tab: BrowserTab, model: Str) {
  put_in_drawer(tab, ["{model} 1", "{model} 2", "{model} 3"])
}

// It waits, so that the click repeats no other. The lab's clock stands still in a dialog.
pub fn withdraw(tab: BrowserTab, id: Int) {
  tab.click("Change {id}")
  wait(1s)
  tab.click("Withdraw it")
  tab.click("Close")
}

// Leaves the new try's dialog open.
pub fn try_again_at(tab: BrowserTab, time: Str, id: Int) {
  step_to(tab, time)
  tab.click("Change {id}")
  tab.click("Try it again")
}

// What the change's dialog says that the simulation knows of it.
pub fn truth_of(tab: BrowserTab, id: Int) -> List<Text> {
  tab.click("Change {id}")
  truth = tab.texts(css("#truth"))
  tab.click("Close")
  truth
}

// The log's lines with their times, oldest first.
pub fn story(tab: BrowserTab) -> List<Text> {
  times = tab.texts(css("#log .at"))
  words = tab.texts(css("#log .words"))
  List.filled_by(times.size, line => "{times[line]} {words[line]}").reversed()
}

pub const good = "A good one"
pub const broken = "One that's broken everywhere"
pub const pair = "Two that only fail together"

// One batch of four, whose third change is broken. It's split at 09:04, #1 and #2 are accepted at
// 09:12, #3 is rejected at 09:18, and #4 is accepted at 09:26.
pub fn open_hunt() -> BrowserTab {
  tab = open_empty_lab()
  submit(tab, [good, good, broken, good])
  tab
}

// Two phones that fail everything frame #1 by 09:08, though it's fine.
pub fn open_frame_up() -> BrowserTab {
  tab = open_with_flaky(["Lark 1", "Lark 2"])
  tab.click("X-ray")
  submit(tab, [good])
  tab
}

// An empty lab in which these phones fail everything.
pub fn open_with_flaky(phones: [Str]) -> BrowserTab {
  tab = open_empty_lab()
  make_flaky(tab, phones)
  tab
}

// The same, with "Quarantine after" at one false alarm.
pub fn open_quarantining(flaky: [Str]) -> BrowserTab {
  tab = open_with_flaky(flaky)
  tab.type("Quarantine after", "1 false alarm")
  tab
}

pub fn step_to(tab: BrowserTab, time: Str) {
  while tab.texts(css("#time"))[0] < time { step(tab, 1) }
}

pub fn submit_at(tab: BrowserTab, times: [Str], choice: Str = good) {
  for time in times {
    step_to(tab, time)
    submit(tab, [choice])
  }
}

// Lark 1 and Heron 1 framed #1 at 09:06. It's now 09:38, when Lark 1 is quarantined and #1 is tried
// again as #4, which is accepted at 09:50.
pub fn open_new_try() -> BrowserTab {
  tab = open_quarantining(["Lark 1", "Heron 1"])
  submit_at(tab, ["09:00", "09:10", "09:30"])
  step_to(tab, "09:38")
  tab
}

// #1 is withdrawn at 09:02, #2 is rejected at 09:08 and #3 at 09:14. At 09:20, #4 gets through with
// a bug, #5 is accepted with it, and #6 is still waiting.
pub fn open_every_fate() -> BrowserTab {
  tab = open_empty_lab()
  tab.type("Batch size", "1")
  tab.click("Dodo")
  submit(tab, [good, broken, broken, "One that's broken on the Dodo", good])
  step(tab, 2)
  withdraw(tab, 1)
  step(tab, 18)
  submit(tab, [good])
  tab
}

// A length that's set on an element's style as a percentage, to the nearest tenth.
pub fn percent_of(tab: BrowserTab, selector: Str, property: Str) -> Text {
  style = tab.attribute(css(selector), "style") else panic("the element has no style")
  (_, some(rest)) =
    style.replace(" ", "").cut_text("{property}:") else panic("the property isn't set")
  (rest.cut('%').0.to_float() else panic("the property isn't a percentage")).to_fixed(1)
}

// Each of the timeline's hours is clear of the one before, and ends inside the plot.
pub fn expect_whole_hours(tab: BrowserTab) {
  expect not tab.overflows_horizontally(css(".timeline"))
  var left = tab.bounding_box(css(".timeline")).x
  plot = tab.bounding_box(css(".timeline .plot"))
  for hour in tab.bounding_boxes(css(".tick span")) {
    expect left < hour.x and hour.x + hour.width <= plot.x + plot.width
    left = hour.x + hour.width
  }
}
