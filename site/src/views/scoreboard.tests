import test_tabs { css }
import ./helpers {
  broken, good, open_empty_lab, open_hunt, open_new_try, open_with_flaky, step, submit,
  try_again_at, withdraw,
}

with test_tabs

test "an empty lab scores nothing" {
  tab = open_empty_lab()
  expect tab.texts(css(".amount")) == ["0 min", "0", "0", "0", "0", "0"]
  expect tab.texts(css("#waste .note")) == ["0% of 0 runs"]
}

test "the figures follow a hunt for one culprit" {
  tab = open_hunt()
  step(tab, 16)

  // Two changes waited 12 minutes, and two have waited 16 so far.
  expect tab.texts(css(".amount")) == ["14 min", "0", "0", "2", "2", "0"]
  tab.click("Finish the day")
  expect tab.texts(css(".amount")) == ["17 min", "5", "0", "3", "0", "0"]
  expect tab.texts(css("dl .note")) == [
    "The longest is 26 min",
    "38% of 13 runs",
    "Out of 1 rejection",
    "No bugs got through",
    "4 submitted so far",
    "Of rejected changes",
  ]
}

test "a bug gets through when its model isn't required" {
  tab = open_empty_lab()
  submit(tab, ["One that's broken on the Dodo"])
  tab.click("Dodo")
  tab.click("Finish the day")
  expect tab.texts(css("#accepted dd")) == ["1", "1 bug got through"]
}

test "a submission that's tried again counts once, while its new try waits and after" {
  tab = open_new_try()

  // #1 has waited 38 minutes, and #2 and #3 waited 8 each.
  expect tab.texts(css(".amount")) == ["18 min", "2", "0", "2", "1", "1"]
  tab.click("Finish the day")
  expect tab.texts(css(".amount")) == ["22 min", "2", "0", "3", "0", "1"]
  expect tab.texts(css("#wait .note, #innocents .note, #waiting .note"))
    == ["The longest is 50 min", "Out of 0 rejections", "3 submitted so far"]
}

test "an innocent still counts once its new try is withdrawn, and can't be tried again" {
  tab = open_with_flaky(["Lark 1", "Heron 1"])
  submit(tab, [good])
  try_again_at(tab, "09:10", 1)
  tab.click("Close")
  withdraw(tab, 2)
  expect tab.texts(css(".amount")) == ["6 min", "2", "1", "0", "0", "1"]
  expect tab.texts(css("#wait .note, #innocents .note, #waiting .note"))
    == ["The longest is 6 min", "Out of 1 rejection", "1 submitted so far"]
  for id in [1, 2] {
    tab.click("Change {id}")
    expect tab.texts(css(".inspector footer button")) == ["Close"]
    tab.click("Close")
  }
}

test "a submission whose third try is withdrawn counts by its second" {
  tab = open_empty_lab()
  submit(tab, [broken])
  for id, time in ["09:10", "09:20"] {
    try_again_at(tab, time, id + 1)
    tab.click("Close")
  }

  step(tab, 2)
  withdraw(tab, 3)
  expect tab.texts(css(".amount")) == ["16 min", "7", "0", "0", "0", "2"]
  expect tab.texts(css("#innocents .note")) == ["Out of 1 rejection"]
}
