import test_tabs { css }
import ./helpers { open_empty_lab, open_frame_up, open_hunt, percent_of, step }

with test_tabs

test "each run is drawn in its phone's lane, from its start to its end" {
  tab = open_hunt()
  step(tab, 18)

  // The plot is 120 minutes wide. Dodo 3 started on #3 at 09:12, and was stopped at 09:18.
  expect percent_of(tab, ".track.dodo_3 .bar", "left") == "10.0"
  expect percent_of(tab, ".track.dodo_3 .bar", "width") == "5.0"
  expect tab.attribute(css(".track.dodo_3 .bar"), "data-tip")
    == "#3: stopped, voided when #3 was removed"
  expect tab.count(css(".track .passed")) == 3 and tab.count(css(".track .failed")) == 5
  expect tab.count(css(".track .wasted")) == 5
  expect tab.texts(css(".plot .verdict")) == ["#3"]
    and percent_of(tab, ".plot .verdict", "left") == "15.0"

  tab.click("Whole day")
  expect percent_of(tab, ".track.dodo_3 .bar", "left") == "2.5"
}

test "a phone in the drawer has no lane, unless it has run something" {
  tab = open_hunt()
  step(tab, 1)
  expect tab.count(css(".track")) == 9
  tab.type("Duty of Lark 1", "In drawer")
  tab.type("Duty of Lark 3", "In drawer")
  expect tab.texts(css(".names span"))[..3] == ["Lark 1", "Lark 2", "Heron 1"]
}

test "flakes are marked only under the X-ray" {
  tab = open_frame_up()
  step(tab, 8)
  expect tab.count(css(".track .flake")) == 2
  tab.click("X-ray")
  expect tab.count(css(".track .flake")) == 0
}
