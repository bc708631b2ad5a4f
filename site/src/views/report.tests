import test_tabs { css, open_tab, wait }
import ./helpers {
  broken, good, make_flaky, open_empty_lab, open_hunt, open_new_try, open_with_flaky, put_in_drawer,
  put_model_in_drawer, step, step_to, submit, submit_at, try_again_at, withdraw,
}

with test_tabs

test "the report compares the day with testing singly, and with the best policy" {
  tab = open_hunt()
  tab.click("Finish the day")
  wait(1s)
  expect tab.is_visible("The lab closed at 17:00.")
  expect tab.texts(css("#yours p"))
    == ["17 min average wait", "5 wasted runs", "0 innocents rejected", "0 new tries"]

  // Singly, the verdicts come after 8, 16, 24 and 32 minutes. The Heron's second run of #3 is cut
  // short.
  expect tab.texts(css("#singly p"))[..2] == ["20 min average wait", "1 wasted run"]
  expect tab.texts(css("#best small")) == ["batches of 1, 3 at once, with 0 retries"]
  expect tab.texts(css("#best b")) == ["10 min"]
}

test "a day can be tried again with the changes that were submitted by hand" {
  tab = open_hunt()
  tab.click("Finish the day")
  expect tab.is_disabled("Submit a change")
  tab.click("Try this day again")
  expect tab.texts(css("#unbatched .change")) == ["1", "2", "3", "4"]
  tab.click("Finish the day")
  tab.click("Open the next day")
  expect tab.is_visible("Day 2") and tab.count(css(".change")) == 0
}

test "a queue that never moves is reported at midnight" {
  tab = open_empty_lab()
  submit(tab, [good])
  put_model_in_drawer(tab, "Dodo")
  tab.click("Finish the day")
  expect tab.is_visible("The lab closed at 24:00.")
  expect tab.texts(css("#yours b")) == ["15 h 00"]
  expect tab.texts(css("#yours .danger")) == ["1 still waiting at midnight"]
}

test "setting up for the next day doesn't change the figures of one that closed at midnight" {
  tab = open_empty_lab()
  step(tab, 1)
  put_in_drawer(tab, ["Lark 2", "Lark 3"])
  submit(tab, ["One that's broken on the Lark"])
  tab.click("Finish the day")

  // Lark 1 has failed #1 every 4 minutes since 09:01, so it's in the middle of a run.
  expect tab.texts(css("#waste dd")) == ["0", "0% of 226 runs"]
  if each(true, false) { tab.click("Lark") } else { tab.type("Duty of Lark 1", "In drawer") }
  expect tab.texts(css("#waste dd")) == ["0", "0% of 226 runs"]
  expect tab.texts(css("#yours p"))[1] == "0 wasted runs"
}

test "the report's replays need only the models that the owner requires" {
  tab = open_empty_lab()
  submit(tab, [good, good, good])
  tab.click("Dodo")
  tab.click("Finish the day")
  wait(1s)

  // Singly, the Herons pass them after 6, 12 and 18 minutes.
  expect tab.texts(css(".outcome b")) == ["6 min", "12 min", "6 min"]
}

test "nothing that's set for tomorrow alters the report of an ordinary day" {
  set_time_limit(120s)
  tab = open_tab("/")
  tab.click("Finish the day")
  wait(1s)
  expect tab.texts(css(".outcome b")) == ["1 h 05", "8 h 26", "25 min"]
  expect tab.texts(css("#best small")) == ["batches of 4, 3 at once, with 1 retry"]

  cards = tab.texts(css(".outcome"))
  tab.click("Dodo")
  put_model_in_drawer(tab, "Lark")
  tab.type("Batches at once", "1")
  expect tab.count(css("dialog")) == 0 and not tab.is_checked("Dodo")
  wait(1s)
  expect tab.texts(css(".outcome")) == cards
}

test "the report's replays drop a model at the minute that the owner did" {
  tab = open_empty_lab()
  submit(tab, [good, good, good])
  step(tab, 10)
  tab.click("Dodo")
  tab.click("Finish the day")
  wait(1s)

  // Singly, they're accepted at 09:08, 09:14 and 09:20, and the Dodo's run of #2 is stopped.
  expect tab.texts(css(".outcome b")) == ["8 min", "14 min", "8 min"]
  expect tab.texts(css("#singly p"))[1] == "1 wasted run"
}

test "the report's replays don't test the changes that were withdrawn" {
  tab = open_empty_lab()
  submit(tab, [broken, broken, broken, good])
  for id in 1..=3 { withdraw(tab, id) }
  tab.click("Finish the day")
  wait(1s)
  for card in ["yours", "singly", "best"] {
    expect tab.texts(css("#{card} p"))[..2] == ["8 min average wait", "0 wasted runs"]
  }
}

test "the report says what it replays, and \"What if?\" and a second try use the settings of now" {
  tab = open_empty_lab()
  submit(tab, [good, good])
  withdraw(tab, 2)
  tab.type("Batch size", "1")
  tab.type("Batches at once", "2")
  tab.click("Finish the day")
  tab.click("Dodo")
  tab.type("Batches at once", "1")
  tab.click("What if?")
  wait(1s)
  expect tab.has_text(css("#replayed"), "Only the policy differs.")
  expect tab.texts(css(".outcome b")) == ["8 min", "8 min", "8 min"]
  expect tab.texts(css("#best small")) == ["batches of 1, 2 at once, with 0 retries"]

  // With #2 back and no Dodo, the two wait 6 and 12 minutes.
  expect tab.texts(css(".square[aria-pressed=true] b")) == ["9 min"]
  tab.click("Try this day again")
  tab.click("Finish the day")
  expect tab.texts(css("#yours b")) == ["9 min"]
}

test "the report's replays make their own new tries, and withdraw the same submission" {
  tab = open_new_try()
  submit_at(tab, ["09:40"], choice: broken)
  step(tab, 1)
  withdraw(tab, 5)
  tab.click("Finish the day")
  wait(1s)
  expect tab.texts(css("#yours p"))
    == ["22 min average wait", "5 wasted runs", "0 innocents rejected", "1 new try"]
  expect tab.texts(css("#singly p"))
    == ["10 min average wait", "3 wasted runs", "0 innocents rejected", "0 new tries"]
  expect tab.texts(css("#best b")) == ["9 min"]

  cards = tab.texts(css(".outcome"))
  tab.type("Quarantine after", "Never")
  wait(1s)
  expect tab.texts(css(".outcome")) == cards
}

test "the report's replays repeat the owner's try, as one of the same submission" {
  tab = open_new_try()
  submit_at(tab, ["09:40"], choice: broken)
  try_again_at(tab, "10:30", 5)
  tab.click("Close")
  tab.click("Finish the day")
  wait(1s)
  expect tab.texts(css("#yours p"))
    == ["31 min average wait", "4 wasted runs", "0 innocents rejected", "2 new tries"]
  expect tab.texts(css("#singly p"))
    == ["22 min average wait", "2 wasted runs", "0 innocents rejected", "1 new try"]
  expect tab.texts(css("#best b")) == ["22 min"] and tab.texts(css("#best p"))[3] == "1 new try"

  tab.click("Try this day again")
  tab.click("Finish the day")
  expect tab.texts(css("#new-tries .amount")) == ["1"]
}

test "\"In hindsight\" prefers a slower policy that catches a bug" {
  tab = open_empty_lab()
  submit(tab, ["One that's broken on the Dodo", "Ten good ones"])
  step(tab, 24)
  tab.click("Dodo")
  tab.click("Drop it")
  tab.click("Finish the day")
  wait(1s)
  expect tab.texts(css("#yours :is(b, .danger)")) == ["24 min", "1 bug got through"]
  expect tab.texts(css("#best small")) == ["batches of 1, 3 at once, with 0 retries"]
  expect tab.texts(css("#best p"))
    == ["30 min average wait", "8 wasted runs", "0 innocents rejected", "0 new tries"]
}

test "the report keeps the innocent whose try by quarantine was withdrawn" {
  tab = open_new_try()
  step(tab, 2)
  withdraw(tab, 4)
  tab.click("Finish the day")
  wait(1s)
  expect tab.texts(css("#yours p"))
    == ["7 min average wait", "5 wasted runs", "1 innocent rejected", "1 new try"]
  expect tab.texts(css("#best small")) == ["batches of 1, 3 at once, with 1 retry"]
  expect tab.texts(css("#best p"))
    == ["9 min average wait", "0 wasted runs", "0 innocents rejected", "0 new tries"]
}

test "a replay withdraws the first try, if that's still waiting when the owner withdrew the second" {
  tab = open_empty_lab()
  submit(tab, [broken])
  try_again_at(tab, "09:06", 1)
  tab.click("Close")
  step(tab, 1)
  withdraw(tab, 2)
  tab.click("Finish the day")
  expect tab.texts(css("#yours p"))
    == ["6 min average wait", "5 wasted runs", "0 innocents rejected", "1 new try"]
  expect tab.texts(css("#singly p"))
    == ["0 min average wait", "5 wasted runs", "0 innocents rejected", "0 new tries"]
}

test "flakiness counts from its minute in the report, from 09:00 in a second try, and not tomorrow" {
  tab = open_empty_lab()
  submit(tab, [good])
  step_to(tab, "09:10")
  make_flaky(tab, ["Lark 1", "Heron 1"])
  tab.click("Finish the day")
  tab.click("What if?")
  wait(1s)
  expect tab.texts(css(".outcome b")) == ["8 min", "8 min", "8 min"]
  expect tab.count(css(".outcome p", text: "0 innocents rejected")) == 3
  expect tab.texts(css(".square[aria-pressed=true] :is(b, small)"))
    == ["6 min", "2 wasted", "1 innocent"]

  tab.click("Try this day again")
  tab.click("Finish the day")
  expect tab.texts(css("#yours p"))
    == ["6 min average wait", "2 wasted runs", "1 innocent rejected", "0 new tries"]

  tab.click("Open the next day")
  tab.click("X-ray")
  expect tab.value("Flakiness of Lark 1") == "0" and tab.value("Flakiness of Heron 1") == "0"
}

test "a rejection that closes the day is in the report, and can't be tried again" {
  set_time_limit(120s)
  tab = open_with_flaky(["Lark 1", "Heron 1"])
  submit_at(tab, ["16:55"])
  step_to(tab, "17:01")
  expect tab.is_visible("The lab closed at 17:01.")
  expect tab.texts(css("#yours p"))
    == ["6 min average wait", "2 wasted runs", "1 innocent rejected", "0 new tries"]
  tab.click("Change 1")
  expect tab.texts(css(".inspector .verdict p"))[0].starts_with("Rejected at 17:01.")
  expect tab.texts(css(".inspector footer button")) == ["Close"]
}

test "the report of a release crunch with quarantine has its known figures" {
  set_time_limit(120s)
  tab = open_tab("/")
  tab.click("Pause")
  tab.type("Kind of day", "Release crunch")
  tab.type("Quarantine after", "2 false alarms")
  tab.click("Finish the day")
  wait(1s)
  expect tab.is_visible("The lab closed at 18:09.")
  expect tab.texts(css("#accepted .amount")) == ["269"]
  expect tab.texts(css("#yours p"))
    == ["58 min average wait", "98 wasted runs", "0 innocents rejected", "1 new try"]
  expect tab.texts(css("#singly b")) == ["8 h 16"]
  expect tab.has_text(css("#singly"), "177 still waiting at midnight")
  expect tab.texts(css("#best small")) == ["batches of 12, 3 at once, with 0 retries"]
  expect tab.texts(css("#best p"))
    == ["29 min average wait", "105 wasted runs", "0 innocents rejected", "2 new tries"]
}
