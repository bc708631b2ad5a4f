import test_tabs { BoundingBox, css, open_tab }
import ../rules/phones { Phone }
import ./helpers {
  expect_whole_hours, make_flaky, open_frame_up, open_hunt, open_quarantining, percent_of,
  put_in_drawer, step, step_to, submit_at,
}

with test_tabs

test "each run is drawn in its phone's lane, from its start to its end" {
  tab = open_hunt()
  step(tab, 18)

  // The plot is 120 minutes wide. Dodo 3 started on #3 at 09:12, and was stopped at 09:18.
  expect percent_of(tab, ".track.dodo_3 .bar", "left") == "10.0"
  expect percent_of(tab, ".track.dodo_3 .bar", "width") == "5.0"
  expect tab.attribute(css(".track.dodo_3 .bar"), "data-tip")
    == "#3: stopped, voided when #3 was removed"
  expect tab.count(css(".track .passed")) == 3 and tab.count(css(".track .failed")) == 5
  expect tab.count(css(".track .wasted")) == 5
  expect tab.texts(css(".plot .verdict")) == ["#3"]
    and percent_of(tab, ".plot .verdict", "left") == "15.0"

  tab.click("Whole day")
  expect percent_of(tab, ".track.dodo_3 .bar", "left") == "2.5"
}

test "a phone in the drawer has no lane, unless it has run something" {
  tab = open_hunt()
  step(tab, 1)
  expect tab.count(css(".track")) == 9
  put_in_drawer(tab, ["Lark 1", "Lark 3"])
  expect tab.texts(css(".names span"))[..3] == ["Lark 1", "Lark 2", "Heron 1"]
}

test "flakes are marked only under the X-ray" {
  tab = open_frame_up()
  step(tab, 8)
  expect tab.count(css(".track .flake")) == 2
  tab.click("X-ray")
  expect tab.count(css(".track .flake")) == 0
}

test "the labels of #192 and #201 don't run together" {
  set_time_limit(120s)
  tab = open_tab("/")
  tab.resize(each(1440, 390), 900)
  tab.click("Finish the day")
  first = tab.bounding_box(css(".plot .verdict span", text: "#192"))
  second = tab.bounding_box(css(".plot .verdict span", text: "#201"))
  expect are_apart(first, second)
}

// Labels that share a row need a clear space between them, or they read as one.
fn are_apart(one: BoundingBox, other: BoundingBox) -> Bool {
  not BoundingBox {
    ..one,
    x: one.x - 4.0,
    y: one.y - 0.5,
    width: one.width + 8.0,
    height: one.height + 1.0,
  }.overlaps(other)
}

test "at any width, each rejection has its own label, whole and at its line, and none touch" {
  set_time_limit(120s)
  tab = open_tab("/")
  tab.click("Pause")
  match each("morning", "ordinary", "Heatwave", "every phone fails") {
    "morning" => {}
    "ordinary" => tab.click("Finish the day")
    "Heatwave" => {
      tab.type("Kind of day", "Heatwave")
      tab.click("Finish the day")
    }
    else => {
      tab.type("Batch size", "1")
      make_flaky(tab, Phone.all.map(phone => phone.title))
      tab.click("X-ray")
      tab.click("Finish the day")
    }
  }

  rejections = tab.texts(css("#log .words")).count(line => line.starts_with("Rejected"))
  for width in [1440, 1010, 390, 320] {
    tab.resize(width, 900)
    plot = tab.bounding_box(css(".timeline .plot"))
    top_track = tab.bounding_boxes(css(".track"))[0]
    labels = tab.bounding_boxes(css(".plot .verdict span"))
    lines = tab.bounding_boxes(css(".plot .verdict"))
    expect labels.size == rejections and lines.size == rejections
    for place, label in labels {
      expect labels[..place].all(other => are_apart(label, other))
      expect plot.x <= label.x and label.x + label.width <= plot.x + plot.width
      expect plot.y <= label.y and label.y + label.height <= top_track.y

      // The line starts at its label, which is off its middle only at the ends of the plot.
      expect label.x - 8.0 <= lines[place].x <= label.x + label.width + 8.0
      expect label.y <= lines[place].y <= label.y + label.height + 2.0
    }

    // The phones' names keep level with their lanes, however many rows the labels take.
    expect (tab.bounding_boxes(css(".names span"))[0].y - top_track.y).abs() < 8.0
  }
}

test "every hour is whole, however near the end of the plot it falls" {
  set_time_limit(120s)
  tab = open_tab("/")
  tab.click("Pause")
  last_hour = each("11:00", "19:00", "23:00")
  if last_hour == "11:00" {
    // At 10:51 the plot ends at 11:01.
    step(tab, 21)
  } else {
    if last_hour == "23:00" {
      for dial in ["Batch size", "Batches at once"] { tab.type(dial, "1") }

      // The locks beside the phones' names leave the plot at its narrowest.
      tab.type("Quarantine after", "1 false alarm")
    }

    tab.click("Finish the day")
  }

  expect tab.texts(css(".tick span")).last() == last_hour
  for width in [1440, 390] {
    tab.resize(width, 900)
    expect_whole_hours(tab)
  }
}

test "each stay in quarantine is drawn in its phone's lane, and a stand-in has a lane at once" {
  tab = open_quarantining(["Lark 1"])
  submit_at(tab, ["09:00", "09:10"])
  expect tab.texts(css(".names .held")) == ["Lark 1"] and tab.count(css(".track.lark_4")) == 1
  expect tab.attribute(css(".timeline"), "aria-label")
    == "A timeline of 4 runs. In quarantine: Lark 1"
  tab.click("Release Lark 1")
  expect tab.count(css(".names .held")) == 0 and tab.count(css(".track.lark_4")) == 0
  submit_at(tab, ["09:20"])
  step_to(tab, "09:40")

  (first, second) = (".track.lark_1 .spell:nth-child(1)", ".track.lark_1 .spell:nth-child(2)")
  expect tab.count(css(".track .spell")) == 2
  expect tab.attribute(css(first), "data-tip") == "In quarantine from 09:08 to 09:10"
  expect percent_of(tab, first, "left") == "6.7" and percent_of(tab, first, "width") == "1.7"
  expect tab.attribute(css(second), "data-tip") == "In quarantine from 09:28"
  expect percent_of(tab, second, "left") == "23.3" and percent_of(tab, second, "width") == "10.0"
}
