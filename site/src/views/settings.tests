import test_tabs { BrowserTab, css }
import ./helpers { open_empty_lab, step, submit }

with test_tabs

// Dodo 1 fails #1 at 09:08, by when a Lark and a Heron have passed it.
fn open_dodo_bug(minutes: Int) -> BrowserTab {
  tab = open_empty_lab()
  submit(tab, ["One that's broken on the Dodo"])
  step(tab, minutes)
  tab
}

test "dropping a model that has failed a waiting stack asks first, and declining changes nothing" {
  tab = open_dodo_bug(8)
  before = tab.screen()
  tab.click("Dodo")
  expect tab.has_text(css("dialog"), "#1 has failed on Dodo 1.")
  expect tab.is_focused("Keep requiring it")
  tab.press(each("escape", "enter"))
  expect tab.screen() == before and tab.is_checked("Dodo")
  expect tab.is_visible("Nothing has happened yet.")
  step(tab, 8)
  expect tab.texts(css("#log .at, #settled .rejected")) == ["1", "09:16"]
}

test "going ahead drops the model, and lets the bug through" {
  tab = open_dodo_bug(8)
  tab.click("Dodo")
  tab.click("Drop it")
  step(tab, 1)
  expect not tab.is_checked("Dodo") and tab.texts(css("#log .at")) == ["09:08", "09:08"]
  expect tab.texts(css("#log .words")) == ["Accepted #1.", "You stopped requiring the Dodo."]
  expect tab.is_visible("1 bug got through")
}

test "a model that has failed nothing is dropped at once" {
  (minutes, model): (Int, Str) = each((7, "Dodo"), (8, "Heron"), (16, "Dodo"))
  tab = open_dodo_bug(minutes)
  tab.click(model)
  expect tab.count(css("dialog")) == 0 and not tab.is_checked(model)
}
