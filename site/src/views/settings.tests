import test_tabs { BrowserTab, css, wait }
import ./helpers { good, open_empty_lab, open_frame_up, put_model_in_drawer, step, submit }

with test_tabs

// Dodo 1 fails #1 at 09:08, by when a Lark and a Heron have passed it.
fn open_dodo_bug(minutes: Int) -> BrowserTab {
  tab = open_empty_lab()
  submit(tab, ["One that's broken on the Dodo"])
  step(tab, minutes)
  tab
}

test "dropping a model that has failed a waiting stack asks first, and declining changes nothing" {
  tab = open_dodo_bug(8)
  before = tab.screen()
  tab.click("Dodo")
  expect tab.has_text(css("dialog"), "#1 has failed on Dodo 1.")
  expect tab.is_focused("Keep requiring it")
  tab.press(each("escape", "enter"))
  expect tab.screen() == before and tab.is_checked("Dodo")
  expect tab.is_visible("Nothing has happened yet.")
  step(tab, 8)
  expect tab.texts(css("#log .at, #settled .rejected")) == ["1", "09:16"]
}

test "going ahead drops the model, and lets the bug through" {
  tab = open_dodo_bug(8)
  tab.click("Dodo")
  tab.click("Drop it")
  step(tab, 1)
  expect not tab.is_checked("Dodo") and tab.texts(css("#log .at")) == ["09:08", "09:08"]
  expect tab.texts(css("#log .words")) == ["Accepted #1.", "You stopped requiring the Dodo."]
  expect tab.is_visible("1 bug got through")
}

test "a model that has failed nothing is dropped at once" {
  (minutes, model): (Int, Str) = each((7, "Dodo"), (8, "Heron"), (16, "Dodo"))
  tab = open_dodo_bug(minutes)
  tab.click(model)
  expect tab.count(css("dialog")) == 0 and not tab.is_checked(model)
}

test "the question names the shortest stack that has failed, and each of its phones once" {
  tab = open_empty_lab()
  submit(tab, [good])
  step(tab, 8)
  tab.type("Batch size", "2")
  tab.type("Retries", "3")
  tab.type("Duty of Lark 3", "In drawer")
  submit(tab, [good, "One that's broken on the Lark", good])

  // Each Lark fails one of the two stacks at 09:12, the other at 09:16, and one again at 09:20.
  step(tab, 12)
  expect tab.texts(css(".lamp.struck small")) == ["×3", "×3"]
  tab.click("Lark")
  expect tab.has_text(css("dialog"), "The stack #2–3 has failed on Lark 1 and Lark 2. ")
}

test "a failure that a pass has overruled raises no question" {
  tab = open_frame_up()
  tab.type("Retries", "1")
  tab.type("Flakiness of Lark 2", "0")
  put_model_in_drawer(tab, "Dodo")
  step(tab, 4)
  tab.click("Lark")
  tab.click("Keep requiring it")
  step(tab, 4)
  tab.click("Lark")
  expect tab.count(css("dialog")) == 0 and not tab.is_checked("Lark")
  expect tab.texts(css("#waiting .amount")) == ["1"]
}

test "the clock waits for the answer about a model" {
  tab = open_dodo_bug(8)
  tab.click("Play")
  tab.click("Dodo")
  wait(10s)
  tab.press("escape")
  expect tab.texts(css("#time")) == ["09:08"]
  wait(2100ms)
  expect tab.texts(css("#time")) == ["09:10"]
}
