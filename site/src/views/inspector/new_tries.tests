// "Try it again", and the links between a submission's tries.
import test_tabs { BrowserTab, css }
import ../helpers {
  broken, good, open_empty_lab, open_every_fate, open_new_try, open_quarantining, open_with_flaky,
  pair, step_to, story, submit, submit_at, truth_of, try_again_at,
}

with test_tabs

test "a rejection that was tried again keeps its evidence, and each try links to the other" {
  tab = open_new_try()
  expect tab.texts(css("#log .words"))[0] == "#1 is tried again as #4."
  tab.press_in("Change 1", "enter")
  expect tab.texts(css(".inspector .verdict p"))[0].starts_with("Rejected at 09:06.")
  expect tab.texts(css(".witnesses li")) == ["Lark 1 at 09:04", "Heron 1 at 09:06"]

  tab.press_in("#4", "enter")
  expect tab.texts(css("#inspector-title"))[0].starts_with("#4 ") and tab.is_focused("Close")
  expect tab.has_text(css("#byline"), "submitted it at 09:00. Its wait: 38 min.")
  expect tab.is_visible("Withdraw it") and tab.texts(css(".other-try button")) == ["#1"]
  if each(true, false) {
    tab.press_in("#1", "enter")
    expect tab.texts(css("#inspector-title"))[0].starts_with("#1 ")
  }

  tab.press("enter")
  expect tab.count(css("dialog")) == 0 and tab.is_focused("Change 1")
}

data Figures {
  average_wait: Text,
  wasted_runs: Text,
  innocents: Text,
  rejected: Text,
  accepted: Text,
  new_tries: Text,
}

fn closing_figures(tab: BrowserTab) -> Figures {
  tab.click("Finish the day")
  Figures {
    average_wait: tab.texts(css("#wait .amount"))[0],
    wasted_runs: tab.texts(css("#waste .amount"))[0],
    innocents: tab.texts(css("#innocents .amount"))[0],
    rejected: tab.texts(css("#innocents .note"))[0],
    accepted: tab.texts(css("#accepted .amount"))[0],
    new_tries: tab.texts(css("#new-tries .amount"))[0],
  }
}

test "a framed change can be tried again, and both dialogs and the log say who asked" {
  tab = open_with_flaky(["Lark 1", "Heron 1"])
  submit(tab, [good])
  step_to(tab, "09:10")
  tab.press_in("Change 1", "enter")
  tab.press("shift+tab")
  expect tab.is_focused("Try it again")
  tab.press("enter")
  expect tab.texts(css("#inspector-title"))[0].starts_with("#2 ") and tab.is_focused("Close")
  expect tab.texts(css(".other-try")) == ["It's a new try of #1. You asked for this try."]

  tab.press_in("#1", "enter")
  expect tab.texts(css(".inspector .verdict p"))[0].starts_with("Rejected at 09:06.")
  expect tab.texts(css(".witnesses li")) == ["Lark 1 at 09:04", "Heron 1 at 09:06"]
  expect tab.texts(css(".other-try")) == ["You asked for it to be tried again, as #2."]
  expect not tab.is_visible("Try it again")
  tab.press_in("#2", "enter")
  tab.press("enter")
  expect tab.count(css("dialog")) == 0 and tab.is_focused("Change 1")

  expect closing_figures(tab) == Figures {
    average_wait: "18 min",
    wasted_runs: "2",
    innocents: "0",
    rejected: "Out of 0 rejections",
    accepted: "1",
    new_tries: "1",
  }

  expect story(tab)[1..]
    == ["09:10 You asked for #1 to be tried again, as #2.", "09:18 Accepted #2."]
  expect tab.texts(css(".rack .alarms")) == List.filled(12, "0 false alarms")
}

test "a new try that's rejected can be tried again too" {
  tab = open_empty_lab()
  submit(tab, [broken])
  try_again_at(tab, "09:10", 1)
  tab.click("Close")
  try_again_at(tab, "09:20", 2)
  tab.click("#2")
  expect tab.texts(css(".other-try")) == [
    "It's a new try of #1. You asked for this try.",
    "You asked for it to be tried again, as #3.",
  ]
  tab.click("Close")
  expect closing_figures(tab) == Figures {
    average_wait: "26 min",
    wasted_runs: "6",
    innocents: "0",
    rejected: "Out of 1 rejection",
    accepted: "0",
    new_tries: "2",
  }

  expect story(tab).filter(line => line.contains("Rejected")).map(line => line.cut(',').0[..])
    == ["09:06 Rejected #1", "09:16 Rejected #2", "09:26 Rejected #3"]
}

test "a new try goes behind the changes that are waiting, whose runs carry on" {
  tab = open_empty_lab()
  submit(tab, [broken])
  submit_at(tab, ["09:10", "09:10"])
  try_again_at(tab, "09:12", 1)
  tab.click("Close")
  expect tab.texts(css("#unbatched .change")) == ["4"]
  expect closing_figures(tab) == Figures {
    average_wait: "11 min",
    wasted_runs: "3",
    innocents: "0",
    rejected: "Out of 1 rejection",
    accepted: "2",
    new_tries: "1",
  }

  expect story(tab)[2..]
    == ["09:18 Accepted 2 changes, #2–3.", "09:18 Rejected #4, and threw away 1 run."]
}

test "the later half of a clash still clashes when it's tried again" {
  tab = open_empty_lab()
  submit(tab, [pair])
  try_again_at(tab, "09:30", 2)
  tab.click("Close")
  expect truth_of(tab, 1) == ["It's fine by itself."]
  expect closing_figures(tab) == Figures {
    average_wait: "24 min",
    wasted_runs: "2",
    innocents: "0",
    rejected: "Out of 1 rejection",
    accepted: "1",
    new_tries: "1",
  }

  expect story(tab).last() == "09:36 Rejected #3, and threw away 2 runs."
  expect truth_of(tab, 3) == ["It's fine by itself, but fails together with #1."]
}

test "only a rejected change has the button, and only while the day is open" {
  tab = open_every_fate()
  is_open = each(true, false)
  if not is_open { tab.click("Finish the day") }
  for id in 1..=6 {
    tab.click("Change {id}")
    expect tab.is_visible("Try it again") == (is_open and id is 2 | 3)
    tab.click("Close")
  }
}

test "each link between tries gives its own cause" {
  tab = open_quarantining(["Lark 1"])
  submit(tab, [broken])
  submit_at(tab, ["09:10", "09:30"])
  try_again_at(tab, "09:50", 4)
  tab.click("#4")
  expect tab.texts(css(".other-try")) == [
    "It's a new try of #1, whose rejection lost a witness to quarantine.",
    "You asked for it to be tried again, as #5.",
  ]
  tab.click("#1")
  expect tab.texts(css(".other-try"))
    == ["Its rejection lost a witness to quarantine, so it was tried again as #4."]
  expect not tab.is_visible("Try it again")
}
