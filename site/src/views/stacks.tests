import test_tabs { css, open_tab }
import ./helpers {
  broken, good, open_empty_lab, open_frame_up, open_hunt, percent_of, step, submit,
}

with test_tabs

test "an empty queue says so" {
  tab = open_empty_lab()
  expect tab.is_visible("No batch is being tested.")
    and tab.is_visible("Nothing has been settled yet.")
  expect tab.is_visible("Nothing is waiting for a batch.")
}

test "the sliders decide how the queue is cut, and later batches rest on earlier ones" {
  tab = open_empty_lab()
  submit(tab, ["Ten good ones"])
  tab.type("Batch size", "3")
  tab.type("Batches at once", "2")
  step(tab, 4)
  expect tab.texts(css(".stage")) == ["Testing", "Hoping"]
  expect tab.texts(css(".hoping .change")) == ["4", "5", "6"]
  expect tab.texts(css(".assumed")) == ["assumes 3 will pass"]
  expect tab.texts(css(".hoping .lamp")) == ["Passed on Lark", "Heron 2", "Dodo 2"]
  expect tab.texts(css("#unbatched .change")) == ["7", "8", "9", "10"]
}

test "a failed batch is shown being split until its culprit is rejected" {
  tab = open_hunt()
  step(tab, 4)
  expect tab.texts(css(".stage")) == ["Split", "Failed"]
  expect tab.texts(css(".failed .lamp")) == ["Failed on Lark", "Heron 1", "Dodo 1"]
  step(tab, 12)
  expect tab.texts(css(".on_trial .change")) == ["3"]
  step(tab, 2)
  expect tab.texts(css("#settled .accepted")) == ["1", "2"]
  expect tab.texts(css("#settled .rejected")) == ["3"]
  expect tab.texts(css("#unbatched .change")) == ["4"]
}

test "a retry that's allowed in the middle of a run puts off the split" {
  tab = open_hunt()
  step(tab, 3)
  tab.type("Retries", "1")
  expect tab.is_visible("A split takes 2 failures. A rejection takes 3, on at least two phones.")
  step(tab, 2)
  expect tab.texts(css(".stage")) == ["Retrying"]
  expect tab.texts(css(".lamp.struck")) == ["Failed on Lark 2"]
}

test "dropping a model speeds acceptance, but the last one can't be dropped" {
  tab = open_empty_lab()
  submit(tab, [good])
  tab.click("Dodo")
  tab.click("Heron")
  expect tab.is_disabled("Lark") and tab.is_checked("Lark")
  step(tab, 4)
  expect tab.texts(css("#settled .accepted")) == ["1"]
}

test "a long queue is cut short with a count" {
  tab = open_empty_lab()
  submit(tab, ["Ten good ones", "Ten good ones"])
  expect tab.count(css("#unbatched .change")) == 19 and tab.is_visible("20 in line")
}

test "a lamp counts its model's failures, and fills as its run goes on" {
  tab = open_frame_up()
  tab.type("Retries", "2")
  step(tab, 9)
  expect tab.texts(css(".lamp.struck")) == ["Failed on Lark 3 ×2"]
  expect percent_of(tab, ".lamp.struck", "--done") == "25.0"
}

test "on the opening screen at 390 wide, what a batch assumes isn't cut off" {
  tab = open_tab("/")
  tab.click("Pause")
  tab.resize(390, 800)
  expect tab.count(css(".assumed")) == 2 and not tab.overflows_horizontally(css(".assumed"))
}

test "no words in the queue are cut off, whatever the width and the size of the batches" {
  set_time_limit(120s)
  tab = open_tab("/")
  tab.click("Pause")
  tab.click("Replay this day")
  tab.type("Batch size", each("3", "5", "12"))
  tab.type("Batches at once", "4")
  submit(tab, ["Ten good ones", "Ten good ones", "Ten good ones", "Ten good ones"])
  step(tab, 5)
  expect tab.count(css(".assumed")) >= 2

  for width in [1440, 1010, 720, 390, 360] {
    tab.resize(width, 900)
    expect not tab.overflows_horizontally(
      css("#queue :is(ol, h3, p, small, .stage, .stair, .assumed, .lamp)")
    )
  }
}

test "a split that makes four rows of three batches at once is explained" {
  tab = open_empty_lab()
  tab.type("Batch size", "2")
  submit(tab, [broken, good, good, good, good, good])
  step(tab, 3)
  expect tab.count(css(".batch")) == 3 and tab.count(css("#extra-rows")) == 0
  step(tab, 1)
  expect tab.count(css(".batch")) == 4
  expect tab.texts(css("#extra-rows"))
    == ["4 rows: a split adds one, and “Batches at once” (3) only holds back new batches."]
}

test "extra rows are explained whenever there are any, and a split is blamed only if there was one" {
  set_time_limit(120s)
  tab = open_empty_lab()
  tab.type("Batch size", each("1", "4"))
  submit(tab, [good, broken, "Ten good ones"])
  lowered = each(1, 2, 3)
  for minute in 0..24 {
    limit = if minute < 2 or minute > 16 { 3 } else { lowered }
    tab.type("Batches at once", "{limit}")
    rows = tab.count(css(".batch"))
    notes = tab.texts(css("#extra-rows"))
    expect notes.size == Int(rows > limit)
    expect notes.all(note => note.starts_with("{rows} rows") and note.contains("({limit})"))
    if tab.value("Batch size") == "1" { expect not notes.any(note => note.contains("split")) }
    step(tab, 1)
  }
}
