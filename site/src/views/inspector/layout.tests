// What's in sight in a change's dialog, in windows of any size.
import test_tabs { BrowserTab, css, open_blank_tab, open_tab, wait }
import ../helpers { broken, good, step_to, submit, withdraw }

with test_tabs

// The top `height` pixels of the target are in the window, with nothing over them. Pointing at them
// would fail, or have to scroll, if they were covered or cut off.
fn expect_in_sight(tab: BrowserTab, target: Str, height: F64) {
  (box, frame) = (tab.bounding_box(target), tab.bounding_box(css("dialog")))
  expect 0.0 <= frame.y <= box.y and box.y + height <= frame.y + frame.height
  for y in [1.0, height - 1.0] { tab.point_at(target, box.width / 2.0, y) }
  expect tab.bounding_box(target) == box
}

fn expect_introduced(tab: BrowserTab, title: Str, verdict: Str) {
  (heading, words) = (css("#inspector-title"), css(".inspector .verdict p"))
  expect tab.texts(heading)[0].starts_with(title) and tab.texts(words)[0].starts_with(verdict)
  expect tab.is_focused("Close")
  for target in [heading, "Close"] {
    expect_in_sight(tab, target, tab.bounding_box(target).height)
  }

  line_height = 20.0
  expect_in_sight(tab, words, line_height)
}

test "on a short screen, a change's dialog opens on its number, title and verdict" {
  set_time_limit(120s)
  (width, height) = each((667, 375), (844, 390), (667, 320), (375, 553))
  tab = open_tab("/")
  tab.resize(width, height)
  tab.click("Pause")
  tab.click("Change 39")
  expect_introduced(tab, "#39 Add tests for group chat", "It's waiting.")
  tab.click("Close")

  // In a narrow window, the table only draws a few rows.
  tab.click("Changes")
  tab.type(css("input[type=search]"), "Translate the calendar")
  wait(1s)
  tab.click("Change 9")
  expect_introduced(tab, "#9 Translate the calendar", "Rejected at 09:16.")
  wait(1s)
  tab.click("Try it again")
  expect_introduced(tab, "#52 Translate the calendar", "It's waiting.")
  wait(1s)
  tab.click("#9")
  expect_introduced(tab, "#9 Translate the calendar", "Rejected at 09:16.")
}

// Turns the wheel until the last run, or the words that there are none, can be read.
fn scroll_to_last_run(tab: BrowserTab) {
  for _ in 0..2 {
    tab.scroll_by(css(".inspector h3"), 0.0, 2000.0)
    if tab.count(css(".runs")) == 1 { tab.scroll_by(css(".runs"), 0.0, 2000.0) }
  }

  last = css(".inspector h3:not(:has(+ .runs)), .runs li:last-child")
  expect_in_sight(tab, last, tab.bounding_box(last).height)
}

test "in any window, each way to a change shows its name and verdict, and the rest scrolls" {
  set_time_limit(240s)
  tab = open_blank_tab()
  if each(false, true) { tab.add_touch_screen() }
  tab.visit("/")
  tab.click("Pause")
  tab.type("Kind of day", "Empty lab")
  tab.type("Retries", "3")
  tab.click("X-ray")
  submit(tab, [good, broken, good])
  withdraw(tab, 3)
  step_to(tab, "09:40")

  // Each window adds a try, so the links lead to dialogs that are as long as the one that's left.
  for round, (width, height) in [(320, 320), (667, 320), (844, 450), (320, 568), (1280, 800)] {
    tab.resize(width, height)
    rejected = if round == 0 { 2 } else { round + 3 }
    for (id, verdict) in [(1, "Accepted"), (3, "You withdrew"), (rejected, "Rejected")] {
      if id != 1 { tab.press("escape") }
      tab.press_in("Change {id}", "enter")
      expect_introduced(tab, "#{id} ", verdict)
      scroll_to_last_run(tab)
    }

    tab.press_in("Try it again", "enter")
    expect_introduced(tab, "#{round + 4} ", "It's waiting.")
    scroll_to_last_run(tab)
    tab.press_in("#{rejected}", "enter")
    expect_introduced(tab, "#{rejected} ", "Rejected")
    tab.press("escape")
    for _ in 0..12 { tab.press("n") }
  }
}
