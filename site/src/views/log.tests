import test_tabs { css }
import ./helpers { open_empty_lab, open_hunt, step }

with test_tabs

test "the log tells the story of a hunt, with the latest line first" {
  tab = open_hunt()
  expect tab.is_visible("Nothing has happened yet.")
  tab.click("Finish the day")
  expect tab.texts(css("#log .at")) == ["09:26", "09:18", "09:12", "09:12", "09:04"]
  expect tab.texts(css("#log .words")) == [
    "Accepted #4.",
    "Rejected #3, and threw away 5 runs.",
    "#3–4 failed, and was split in two.",
    "Accepted 2 changes, #1–2.",
    "#1–4 failed, and was split in two.",
  ]
}

test "dragging a slider makes one line" {
  tab = open_empty_lab()
  for size in 5..=8 { tab.type("Batch size", "{size}") }
  tab.type("Duty of Lark 2", "Front only")
  expect tab.texts(css("#log .words")) == [
    "You kept Lark 2 for the front batch.",
    "You chose batches of 8, 3 at once, with 0 retries.",
  ]
}

test "a later change of policy doesn't erase an earlier one" {
  tab = open_empty_lab()
  tab.type("Retries", "1")
  step(tab, 6)
  tab.type("Retries", "2")
  expect tab.texts(css("#log .at")) == ["09:06", "09:00"]
}

test "a new day's log doesn't repeat a choice that was made the day before" {
  tab = open_empty_lab()
  tab.click("Waits")
  tab.click("Dodo")
  expect tab.texts(css("#log .words")) == ["You stopped requiring the Dodo."]
  expect tab.count(css(".field .setting")) == 2

  tab.click(each("Another day", "Replay this day"))
  tab.click("Leave it")
  expect tab.is_visible("Nothing has happened yet.") and tab.count(css(".field .setting")) == 0
  expect not tab.is_checked("Dodo")
}
