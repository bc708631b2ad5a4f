import test_tabs { css, role }
import ./helpers {
  good, make_flaky, open_empty_lab, open_hunt, open_quarantining, percent_of, put_in_drawer,
  put_model_in_drawer, step, step_to, submit, submit_at,
}

with test_tabs

test "each phone shows the stack that it's testing, and then how that went" {
  tab = open_hunt()
  step(tab, 3)
  expect tab.texts(css(".dodo_1 .screen span")) == ["5 min", "#1–4"]
  expect tab.texts(css(".dodo_2 .screen")) == ["idle"]
    and tab.texts(css(".dodo_4 .screen")) == ["off"]
  expect percent_of(tab, ".lark_1 .screen", "--done") == "75.0"
  step(tab, 1)
  expect tab.texts(css(".lark_1 .screen span")) == ["failed", "#1–4"]
}

test "a spare phone needs a free port" {
  tab = open_empty_lab()
  expect tab.texts(css("#ports")) == ["9 of 9 ports in use"]
  expect tab.count(css(".dodo_4 option:disabled")) == 2
  tab.type("Duty of Lark 3", "In drawer")
  expect tab.texts(css("#ports")) == ["8 of 9 ports in use"]
  tab.type("Duty of Dodo 4", "Front only")
  submit(tab, [good])
  step(tab, 1)
  expect tab.texts(css(".dodo_4 .stack-name")) == ["#1"]
}

test "the shelf and the policy carry over, whichever way a day is opened" {
  tab = open_empty_lab()
  expect tab.texts(css(".limit option:checked")) == ["Never"]
  tab.type("Quarantine after", "5 false alarms")
  tab.type("Duty of Heron 2", "In drawer")
  tab.type("Batch size", "7")
  tab.click("Dodo")
  tab.click("Finish the day")
  match each(
    "Kind of day",
    "Another day",
    "Replay this day",
    "Open the next day",
    "Try this day again",
  ) {
    "Kind of day" => tab.type("Kind of day", "Heatwave")
    button => tab.click(button)
  }

  expect tab.texts(css("#time")) == ["09:00"]
  expect tab.value("Duty of Heron 2") == "drawer" and tab.value("Batch size") == "7"
  expect not tab.is_checked("Dodo") and tab.is_checked("Heron")
  expect tab.value("Quarantine after") == "5"
}

test "a change that fails on the only phone of its model waits, and the page offers a second" {
  tab = open_empty_lab()
  put_in_drawer(tab, ["Lark 1", "Lark 2"])
  submit(tab, ["One that's broken on the Lark"])
  step(tab, 20)
  expect tab.count(css("#settled .change")) == 0
  expect tab.is_visible(
    "#1 keeps failing, but only on Lark 3. It can't be rejected without a second phone."
  )

  tab.click("Plug in Lark 1")
  step(tab, 4)
  expect tab.texts(css("#settled .rejected")) == ["1"] and tab.count(role(:alert)) == 0
}

test "unplugging every phone of a required model is explained" {
  tab = open_empty_lab()
  put_model_in_drawer(tab, "Dodo")
  expect tab.is_visible(
    "No Dodo is plugged in, so a stack that hasn't passed on one yet can't be accepted."
  )
  tab.click("Dodo")
  expect tab.count(role(:alert)) == 0
}

test "the phone that's offered for a missing model gets the queue moving" {
  tab = open_empty_lab()
  submit(tab, [good])
  put_model_in_drawer(tab, "Heron")
  step(tab, 10)
  tab.click("Plug in Heron 1")
  step(tab, 6)
  expect tab.texts(css("#settled .accepted")) == ["1"] and tab.count(role(:alert)) == 0
}

test "when a second phone is needed and no port is free, the page asks for one to be freed" {
  tab = open_empty_lab()
  put_in_drawer(tab, ["Lark 1", "Lark 2"])
  for phone in ["Heron 4", "Dodo 4"] { tab.type("Duty of {phone}", "Any batch") }
  submit(tab, ["One that's broken on the Lark"])
  step(tab, 8)
  expect tab.is_visible("Put another phone in the drawer to free a port for Lark 1.")
  expect not tab.is_visible("Plug in Lark 1")

  tab.type("Duty of Dodo 4", "In drawer")
  tab.click("Plug in Lark 1")
  step(tab, 4)
  expect tab.texts(css("#settled .rejected")) == ["1"]
}

test "the warning about a missing model allows for a stack that has already passed on it" {
  tab = open_empty_lab()
  submit(tab, [good])
  step(tab, 5)
  submit(tab, [good])
  put_model_in_drawer(tab, "Lark")
  warnings = tab.texts(css("[role=alert] > span"))
  step(tab, 20)
  expect tab.texts(css("#settled .accepted")) == ["1"]
  expect warnings
    == ["No Lark is plugged in, so a stack that hasn't passed on one yet can't be accepted."]
}

test "the shelf and the log show a quarantine and its stand-in, and a replay starts without them" {
  tab = open_quarantining(["Lark 1"])
  submit_at(tab, ["09:00", "09:10", "09:20"])
  step(tab, 1)
  expect tab.texts(css("#log .at")) == ["09:18", "09:08", "09:08", "09:08", "09:00"]
  expect tab.texts(css("#log .words"))[1..] == [
    "Lark 4 stands in for Lark 1.",
    "Quarantined Lark 1 after 1 false alarm.",
    "Accepted #1.",
    "You chose to quarantine a phone after 1 false alarm.",
  ]
  expect tab.texts(css(".lark_1 .standing")) == ["In quarantine"]
  expect tab.texts(css(".lark_4 .standing")) == ["Stands in for Lark 1"]
  expect tab.texts(css(".lark_4 .stack-name")) == ["#3"] and tab.count(css(".reprieve")) == 0
  expect tab.value("Duty of Lark 1") == "any_batch" and tab.value("Duty of Lark 4") == "drawer"
  expect tab.texts(css("#ports")) == ["9 of 9 ports in use"]

  tab.click("Replay this day")
  tab.click("Leave it")
  expect tab.count(css(".standing")) == 0 and tab.value("Quarantine after") == "1"
  expect tab.value("Duty of Lark 1") == "any_batch" and tab.texts(css(".lark_4 .screen")) == ["off"]
}

test "a release sends the stand-in back, and keeps the keyboard's place" {
  tab = open_quarantining(["Lark 1"])
  submit_at(tab, ["09:00", "09:10"])
  tab.press_in("Release Lark 1", "enter")
  expect tab.is_focused("Duty of Lark 1") and tab.texts(css(".lark_4 .screen")) == ["off"]
  expect tab.texts(css("#log .words"))[0] == "You released Lark 1, and Lark 4 stopped standing in."
  submit_at(tab, ["09:20"])
  step_to(tab, "09:27")
  expect tab.texts(css(".lark_1 small")) == ["1 false alarm", "0 since release"]
  step(tab, 1)
  expect tab.texts(css(".lark_1 small")) == ["2 false alarms", "1 since release", "In quarantine"]

  tab.click("Finish the day")
  expect tab.is_visible("In quarantine") and not tab.is_visible("Release Lark 1")
}

test "a stand-in that's given a duty of its own takes a port, and stays after the release" {
  tab = open_quarantining(["Lark 1"])
  submit_at(tab, ["09:00", "09:10"])
  expect tab.count(css(".lark_4 option:disabled")) == 2
  tab.type("Duty of Dodo 3", "In drawer")
  tab.type("Duty of Lark 4", "Front only")
  expect tab.count(css(".stand-in")) == 0 and tab.texts(css("#ports")) == ["9 of 9 ports in use"]
  tab.click("Release Lark 1")
  expect tab.texts(css(".lark_4 .screen")) == ["idle"]
  expect tab.texts(css("#log .words"))[0] == "You released Lark 1."
}

test "the shelf says why a phone works on" {
  tab = open_quarantining(["Lark 1", "Lark 2", "Lark 4"])
  tab.type("Batch size", "1")
  submit_at(tab, ["09:00", "09:00", "09:00", "09:10"])
  expect tab.count(css(".rack .held")) == 2 and tab.count(css(".reprieve")) == 0
  step_to(tab, "09:18")
  expect tab.texts(css(".lark_4 small")) == ["1 false alarm", "Stands in for Lark 2"]
  expect tab.texts(css(".reprieve")) == [
    "Lark 4 works on despite its false alarms: there's no spare, and fewer than two other Larks are working.",
  ]
}

test "a snag that a release would cure offers it" {
  tab = open_quarantining(["Lark 1", "Lark 2", "Lark 4"])
  tab.type("Batch size", "1")
  submit_at(tab, ["09:00", "09:00", "09:00", "09:10"])
  put_in_drawer(tab, ["Lark 2", "Lark 3"])
  expect tab.texts(css(".lark_4 :is(.screen, .standing)")) == ["off", "Stands in for Lark 2"]
  expect tab.texts(css("[role=alert] > *")) == [
    "Every Lark that's plugged in is in quarantine, so a stack that hasn't passed on one yet can't be accepted.",
    "Plug in Lark 3",
    "Release Lark 1",
  ]
  tab.click(css("[role=alert] button", text: "Release Lark 1"))
  expect tab.count(role(:alert)) == 0 and tab.texts(css(".lark_1 .screen")) == ["idle"]
}

test "when the witness is the only phone outside quarantine, the snag says how to get a second" {
  tab = open_quarantining(["Lark 1", "Lark 2"])
  tab.type("Retries", "1")
  tab.type("Duty of Heron 3", "In drawer")
  tab.type("Duty of Lark 4", "Any batch")
  submit_at(tab, ["09:00"])
  step_to(tab, "09:12")

  // Lark 3 fails #2 and Lark 4 passes it, and is back in the drawer as a spare when #2 is accepted.
  make_flaky(tab, ["Lark 3"])
  tab.type("Duty of Lark 4", "In drawer")
  put_model_in_drawer(tab, "Dodo")
  submit(tab, [good])
  step(tab, 4)
  tab.type("Duty of Lark 4", "Any batch")
  step(tab, 4)
  tab.type("Duty of Lark 4", "In drawer")
  tab.click("Dodo")
  step(tab, 1)
  expect tab.count(css(".rack .held")) == 3

  tab.type("Duty of Lark 4", "Any batch")
  put_model_in_drawer(tab, "Lark")
  submit(tab, ["One that's broken on the Lark"])
  step(tab, 12)
  expect tab.texts(css("[role=alert] > *")) == [
    "#3 keeps failing, but only on Lark 4. It can't be rejected without a second phone.",
    "The others are in quarantine. Release one on the shelf, and then plug it in.",
  ]
  tab.click("Release Lark 2")
  tab.click("Plug in Lark 2")
  step(tab, 4)
  expect tab.texts(css("#settled .rejected")) == ["3"]
}

test "releasing a phone whose stand-in is in quarantine sends that one's stand-in back too" {
  tab = open_quarantining(["Lark 1", "Lark 3"])
  put_in_drawer(tab, ["Lark 3"])
  submit_at(tab, ["09:00", "09:20", "09:40"])
  step_to(tab, "10:00")
  expect tab.texts(css(".lark_3 .standing")) == ["In quarantine", "Stood in for Lark 1"]
  expect tab.texts(css(".lark_4 .standing")) == ["Stands in for Lark 3"]

  tab.click("Release Lark 1")
  expect tab.texts(css("#log .words"))[0] == "You released Lark 1, and Lark 3 stopped standing in."
  expect tab.texts(css(".lark_3 .standing")) == ["In quarantine"]
  expect tab.texts(css(".lark_4 :is(.screen, .standing)")) == ["off"]

  submit(tab, [good])
  step_to(tab, "10:08")
  expect tab.texts(css("#log .at"))[..2] == ["10:08", "10:08"]
  expect tab.texts(css("#log .words"))[..2]
    == ["Lark 4 stands in for Lark 1.", "Quarantined Lark 1 after 1 false alarm."]

  // The chart marks "Quarantine after" and the duty. A release is no setting.
  tab.click("Waits")
  expect tab.count(css(".field:has(svg) .setting")) == 2
  expect tab.count(css(".setting[data-tip^='You released']")) == 0
}
