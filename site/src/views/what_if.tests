import test_tabs { css, open_tab, wait }
import ./helpers {
  good, open_empty_lab, open_frame_up, open_hunt, open_new_try, open_with_flaky, percent_of,
  put_in_drawer, submit,
}

with test_tabs

test "a square foretells the day, and a click adopts its policy" {
  tab = open_hunt()
  tab.click("What if?")
  wait(1s)
  expect tab.count(css("button.square")) == 28
  expect tab.texts(css(".square[aria-pressed=true] :is(b, small)")) == ["17 min", "5 wasted"]
  expect percent_of(tab, ".square[aria-pressed=true]", "--heat") == "35.0"
  expect percent_of(tab, ".square:has(.star)", "--heat") == "0.0"

  // In batches of one, #1 and #2 pass by 09:08, and #3 has failed twice by then. #4 takes until
  // 09:16.
  tab.click(css(".square[data-tip='Use batches of 1, 3 at once, with 0 retries']"))
  expect tab.value("Batch size") == "1"
  expect tab.texts(css(".square[aria-pressed=true] b")) == ["10 min"]
  tab.click("Finish the day")
  expect tab.texts(css("#wait .amount")) == ["10 min"]
}

test "the star goes to a policy that spares the innocent, though it's slower" {
  tab = open_frame_up()
  tab.click("What if?")
  wait(1s)
  expect tab.count(css(".harm")) == 7
  expect tab.attribute(css(".square:has(.star)"), "data-tip")
    == "Use batches of 1, 3 at once, with 1 retry"
}

test "the squares start over when the day or the shelf changes" {
  tab = open_empty_lab()
  submit(tab, [good])
  tab.click("What if?")
  wait(150ms)
  expect 0 < tab.count(css("button.square")) < 28
  tab.click("Dodo")
  expect tab.count(css("button.square")) == 0
  wait(1s)
  expect tab.texts(css(".square b")) == List.filled(28, "6 min")
}

test "the legend says that the star puts finishing the queue before sparing the innocent" {
  tab = open_with_flaky(["Lark 1", "Heron 1"])
  put_in_drawer(tab, ["Lark 2", "Lark 3"])
  submit(tab, [good])
  tab.click("What if?")
  wait(1s)

  // With two retries or more, another Heron passes #1 in time, and then it's stuck on the only
  // Lark.
  expect tab.texts(css(".harm"))
    == List<Text>.filled(14, "1 innocent") + List<Text>.filled(14, "1 unfinished")
  expect tab.texts(css(".square:has(.star) .harm")) == ["1 innocent"]
  expect tab.texts(css(".legend span"))[2]
    == "The fewest unfinished, then the fewest innocents, then the fewest bugs that got through, then the shortest wait, then the least waste"
}

test "the squares use as many batches at once as the owner does" {
  tab = open_empty_lab()
  submit(tab, [good, good, good])
  tab.type("Batch size", "1")
  tab.click("What if?")
  wait(1s)
  expect tab.texts(css(".square[aria-pressed=true] b")) == ["8 min"]

  // The three now wait 8, 16 and 24 minutes.
  tab.type("Batches at once", "1")
  wait(1s)
  expect tab.texts(css(".square[aria-pressed=true] b")) == ["16 min"]
}

test "the squares use \"Quarantine after\" as it is now, and start with nobody in quarantine" {
  tab = open_new_try()
  tab.click("What if?")
  wait(1s)
  expect tab.texts(css(".square[aria-pressed=true] :is(b, small)")) == ["22 min", "2 wasted"]
  tab.type("Quarantine after", "Never")
  wait(1s)
  expect tab.texts(css(".square[aria-pressed=true] :is(b, small)"))
    == ["7 min", "2 wasted", "1 innocent"]
}

test "a square shows the bugs that get through, as a harm" {
  set_time_limit(120s)
  tab = open_tab("/")
  tab.click("Pause")
  tab.click("What if?")
  wait(1s)
  expect tab.count(css("button.square")) == 28 and tab.count(css(".square"), showing: "bug") == 0

  for model in ["Dodo", "Heron"] { tab.click(model) }
  wait(1s)
  expect tab.texts(css(".square[aria-pressed=true] :is(b, small)"))
    == ["7 min", "23 wasted", "1 innocent", "2 bugs"]
  expect tab.texts(css(".square[aria-pressed=true] .harm")) == ["1 innocent", "2 bugs"]
  expect tab.texts(css(".square:has(.star) :is(b, small)")) == ["8 min", "26 wasted", "2 bugs"]
  expect tab.attribute(css(".square:has(.star)"), "data-tip")
    == "Use batches of 4, 3 at once, with 1 retry"
}
