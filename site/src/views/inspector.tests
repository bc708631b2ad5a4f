// The verdict and the evidence in a change's dialog. Its other subjects are tested in inspector/.
import test_tabs { css, open_tab, wait }
import ./helpers { good, open_empty_lab, open_every_fate, open_frame_up, open_hunt, step, submit }

with test_tabs

test "an accepted change shows the passes of its exact stack" {
  tab = open_hunt()
  tab.click("Finish the day")
  tab.click("Change 4")
  expect tab.texts(css(".verdict p")) == [
    "Accepted at 09:26. The exact stack, #4 on top of 2 accepted changes, passed on every required model.",
  ]
  expect tab.texts(css(".witnesses li"))
    == ["Lark 2 at 09:22", "Heron 1 at 09:24", "Dodo 1 at 09:26"]
  expect tab.texts(css(".runs .outcome"))[..3]
    == List.filled(3, "failed, voided when #3 was removed")
  expect tab.has_text(css("#byline"), "Its wait: 26 min.") and not tab.is_visible("Withdraw it")
}

test "a rejected change shows the two phones that it failed on" {
  tab = open_hunt()
  tab.click("Finish the day")
  tab.click("Change 3")
  expect tab.texts(css(".witnesses li")) == ["Lark 3 at 09:16", "Heron 3 at 09:18"]
  expect tab.texts(css("#truth")) == ["It's broken on every model."]
  expect tab.is_visible("It has been in 7 runs")
}

test "each change shows its own verdict and evidence" {
  (id, verdict, witnesses): (Int, Str, List<Text>) = each(
    (1, "You withdrew it at 09:02.", []),
    (2, "Rejected at 09:08.", ["Lark 1 at 09:06", "Heron 1 at 09:08"]),
    (3, "Rejected at 09:14.", ["Lark 1 at 09:12", "Heron 1 at 09:14"]),
    (
      4,
      "Accepted at 09:20. The exact stack, #4–5, passed",
      ["Lark 2 at 09:18", "Heron 2 at 09:20"],
    ),
    (6, "It's waiting.", []),
  )
  tab = open_every_fate()
  tab.click("Change {id}")
  expect tab.texts(css(".inspector .verdict p"))[0].starts_with(verdict)
  expect tab.texts(css(".witnesses li")) == witnesses
}

test "an innocent is called one" {
  tab = open_frame_up()
  tab.click("Finish the day")
  tab.click("Change 1")
  expect tab.texts(css("#truth")) == ["It was innocent. There was nothing wrong with it."]
}

test "withdrawing a change voids its passes, so the rest of its batch is tested again" {
  tab = open_empty_lab()
  submit(tab, [good, good])
  step(tab, 7)
  tab.click("Change 2")
  expect tab.count(css("#truth")) == 0
  tab.click("Withdraw it")
  expect tab.texts(css(".runs .outcome")) == [
    "passed, voided when #2 was removed",
    "passed, voided when #2 was removed",
    "stopped, voided when #2 was removed",
  ]
  expect not tab.is_visible("Withdraw it")

  tab.click("Close")
  tab.click("Finish the day")
  expect tab.texts(css("#log .words"))
    == ["Accepted #1.", "You withdrew #2, which threw away 3 runs."]
  expect tab.texts(css("#log .at")) == ["09:15", "09:07"]
}

test "the clock waits while a change is open, and then goes on" {
  tab = open_tab("/")
  opened_at = tab.texts(css("#time"))
  tab.click(css("#settled .change:last-child"))
  wait(5s)
  expect tab.texts(css("#time")) == opened_at
  tab.press("escape")
  wait(2s)
  expect tab.texts(css("#time")) != opened_at
}

test "a stack's name leaves out a change that was withdrawn from its middle" {
  tab = open_hunt()
  step(tab, 2)
  tab.click("Change 3")
  tab.click("Withdraw it")
  tab.click("Close")
  tab.click("Finish the day")
  tab.click("Change 4")
  expect tab.texts(css(".verdict p"))
    == ["Accepted at 09:10. The exact stack, #1–2, #4, passed on every required model."]
  expect tab.texts(css(".runs li > :nth-child(3)"))
    == ["#1–4", "#1–4", "#1–4", "#1–2, #4", "#1–2, #4", "#1–2, #4"]
  expect tab.texts(css("#log .words"))[0] == "Accepted 3 changes, #1–2, #4."
}
