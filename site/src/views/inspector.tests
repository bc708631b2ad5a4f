import test_tabs { BrowserTab, css, open_blank_tab, open_tab, wait }
import ./helpers {
  broken, good, make_flaky, open_empty_lab, open_every_fate, open_frame_up, open_hunt, open_new_try,
  open_quarantining, open_with_flaky, pair, put_model_in_drawer, step, step_to, submit, submit_at,
  try_again_at, withdraw,
}

with test_tabs

test "an accepted change shows the passes of its exact stack" {
  tab = open_hunt()
  tab.click("Finish the day")
  tab.click("Change 4")
  expect tab.texts(css(".verdict p")) == [
    "Accepted at 09:26. The exact stack, #4 on top of 2 accepted changes, passed on every required model.",
  ]
  expect tab.texts(css(".witnesses li"))
    == ["Lark 2 at 09:22", "Heron 1 at 09:24", "Dodo 1 at 09:26"]
  expect tab.texts(css(".runs .outcome"))[..3]
    == List.filled(3, "failed, voided when #3 was removed")
  expect tab.has_text(css("#byline"), "Its wait: 26 min.") and not tab.is_visible("Withdraw it")
}

test "a rejected change shows the two phones that it failed on" {
  tab = open_hunt()
  tab.click("Finish the day")
  tab.click("Change 3")
  expect tab.texts(css(".witnesses li")) == ["Lark 3 at 09:16", "Heron 3 at 09:18"]
  expect tab.texts(css("#truth")) == ["It's broken on every model."]
  expect tab.is_visible("It has been in 7 runs")
}

test "each change shows its own verdict and evidence" {
  (id, verdict, witnesses): (Int, Str, List<Text>) = each(
    (1, "You withdrew it at 09:02.", []),
    (2, "Rejected at 09:08.", ["Lark 1 at 09:06", "Heron 1 at 09:08"]),
    (3, "Rejected at 09:14.", ["Lark 1 at 09:12", "Heron 1 at 09:14"]),
    (
      4,
      "Accepted at 09:20. The exact stack, #4–5, passed",
      ["Lark 2 at 09:18", "Heron 2 at 09:20"],
    ),
    (6, "It's waiting.", []),
  )
  tab = open_every_fate()
  tab.click("Change {id}")
  expect tab.texts(css(".inspector .verdict p"))[0].starts_with(verdict)
  expect tab.texts(css(".witnesses li")) == witnesses
}

test "the later half of a clash names the earlier" {
  tab = open_empty_lab()
  submit(tab, [good, "Two that only fail together"])
  tab.click("Finish the day")
  expect tab.texts(css("#settled .rejected")) == ["3"]
  tab.click("Change 3")
  expect tab.texts(css("#truth")) == ["It's fine by itself, but fails together with #2."]
}

test "an innocent is called one" {
  tab = open_frame_up()
  tab.click("Finish the day")
  tab.click("Change 1")
  expect tab.texts(css("#truth")) == ["It was innocent. There was nothing wrong with it."]
}

test "withdrawing a change voids its passes, so the rest of its batch is tested again" {
  tab = open_empty_lab()
  submit(tab, [good, good])
  step(tab, 7)
  tab.click("Change 2")
  expect tab.count(css("#truth")) == 0
  tab.click("Withdraw it")
  expect tab.texts(css(".runs .outcome")) == [
    "passed, voided when #2 was removed",
    "passed, voided when #2 was removed",
    "stopped, voided when #2 was removed",
  ]
  expect not tab.is_visible("Withdraw it")

  tab.click("Close")
  tab.click("Finish the day")
  expect tab.texts(css("#log .words"))
    == ["Accepted #1.", "You withdrew #2, which threw away 3 runs."]
  expect tab.texts(css("#log .at")) == ["09:15", "09:07"]
}

test "the clock waits while a change is open, and then goes on" {
  tab = open_tab("/")
  opened_at = tab.texts(css("#time"))
  tab.click(css("#settled .change:last-child"))
  wait(5s)
  expect tab.texts(css("#time")) == opened_at
  tab.press("escape")
  wait(2s)
  expect tab.texts(css("#time")) != opened_at
}

test "a stack's name leaves out a change that was withdrawn from its middle" {
  tab = open_hunt()
  step(tab, 2)
  tab.click("Change 3")
  tab.click("Withdraw it")
  tab.click("Close")
  tab.click("Finish the day")
  tab.click("Change 4")
  expect tab.texts(css(".verdict p"))
    == ["Accepted at 09:10. The exact stack, #1–2, #4, passed on every required model."]
  expect tab.texts(css(".runs li > :nth-child(3)"))
    == ["#1–4", "#1–4", "#1–4", "#1–2, #4", "#1–2, #4", "#1–2, #4"]
  expect tab.texts(css("#log .words"))[0] == "Accepted 3 changes, #1–2, #4."
}

fn truth_of(tab: BrowserTab, id: Int) -> List<Text> {
  tab.click("Change {id}")
  truth = tab.texts(css("#truth"))
  tab.click("Close")
  truth
}

fn open_one_at_a_time(choices: [Str]) -> BrowserTab {
  tab = open_empty_lab()
  tab.type("Batch size", "1")
  tab.type("Batches at once", "1")
  submit(tab, choices)
  tab
}

test "half of a clash names the other only under the X-ray, or once both are settled" {
  tab = open_one_at_a_time([pair])
  step(tab, 8)
  expect truth_of(tab, 1) == ["It's fine by itself."]
  tab.click("X-ray")
  expect truth_of(tab, 1) == ["It's fine by itself, but fails together with #2."]
  tab.click("X-ray")

  step(tab, 6)
  expect truth_of(tab, 1) == ["It's fine by itself, but fails together with #2."]
  expect truth_of(tab, 2) == ["It's fine by itself, but fails together with #1."]
}

test "an innocent half of a clash is called one, and names the other once that's settled too" {
  tab = open_frame_up()
  withdraw(tab, 1)
  tab.click("X-ray")
  tab.type("Batch size", "1")
  tab.type("Batches at once", "1")
  submit(tab, [pair])
  step(tab, 8)
  expect truth_of(tab, 2) == ["It was innocent. It's fine by itself."]
  withdraw(tab, 3)
  expect truth_of(tab, 2) == ["It was innocent. It's fine by itself, but fails together with #3."]
}

type Ending = accepted | framed | withdrawn | other_withdrawn | other_stuck

// Settles one of #1 and #2, and gives all that the page then shows of them without the X-ray.
fn all_that_shows(choices: [Str], ending: Ending) -> List<Text> {
  tab = open_one_at_a_time(choices)
  match ending {
    :accepted => step(tab, 8)
    :framed => {
      make_flaky(tab, ["Lark 1", "Lark 2"])
      step(tab, 8)
    }
    :withdrawn => withdraw(tab, 1)
    :other_withdrawn => withdraw(tab, 2)
    :other_stuck => {
      step(tab, 8)
      for model in ["Lark", "Heron", "Dodo"] { put_model_in_drawer(tab, model) }

      // This doesn't wait for "In hindsight", whose replays test the other half, and rightly
      // differ.
      tab.click("Finish the day")
    }
  }

  expect tab.texts(css("#waiting .amount")) == ["1"]
  var shown: List<Text> = [tab.screen()]
  for id in tab.texts(css(".change")) {
    shown.push(tab.attribute(css(".change", text: id), "class") else "")
    tab.click("Change {id}")
    shown.push(tab.screen())
    tab.click("Close")
  }

  tab.close()
  shown
}

test "while its other half waits, nothing tells half of a clash from a good change" {
  set_time_limit(120s)
  ending = Ending.all[each(0..Ending.all.size)]
  shown = all_that_shows([pair], ending)
  expect shown == all_that_shows([good, good], ending)

  // That would be untrue of the half.
  expect not shown.any(screen => screen.contains("nothing wrong"))
}

// Opens a change and withdraws it, by the keyboard alone.
fn withdraw_by_keys(tab: BrowserTab, chip: Str) {
  tab.press_in(chip, "enter")
  tab.press("shift+tab")
  expect tab.is_focused("Withdraw it")
  tab.press("enter")
}

test "after a withdrawal the focus goes to Close, and then to the change's chip" {
  tab = open_empty_lab()
  submit(tab, [good, good, good])
  step(tab, 2)
  withdraw_by_keys(tab, "Change 2")
  expect tab.is_focused("Close")
  tab.press("enter")
  expect tab.is_focused("Change 2")
}

type Place = batch | up_next | changes_table | last_of_the_day

test "wherever a change is withdrawn from, and however its dialog closes, its chip gets the focus" {
  set_time_limit(120s)
  place = Place.all[each(0..Place.all.size)]
  tab = open_empty_lab()
  submit(tab, [good, good])
  match place {
    :batch => step(tab, 2)
    :up_next => {}
    :changes_table => tab.click("Changes")
    :last_of_the_day => {
      withdraw(tab, 1)
      put_model_in_drawer(tab, "Dodo")
      tab.click("16×")
      tab.click("Play")
      wait(31s)
      tab.click("Pause")
    }
  }

  chip = css(if place == :changes_table { "td .change" } else { ".stacks .change" }, text: "2")
  withdraw_by_keys(tab, chip)
  expect tab.is_focused("Close")
  tab.press(each("enter", "escape"))
  expect tab.is_focused(chip) and tab.count(css(".report")) == Int(place == :last_of_the_day)
}

test "the queue gets the focus only if the withdrawn change's chip isn't shown" {
  set_time_limit(120s)

  // The lane puts a minute's withdrawals in the order of their numbers. It holds 21, and at 390
  // wide it has room for 6.
  (width, others, target): (Int, Int, Str) =
    each((1440, 21, "#queue"), (390, 6, "#queue"), (390, 5, "#settled .change:first-child"))
  tab = open_empty_lab()
  tab.resize(width, 900)
  submit(tab, ["Ten good ones", "Ten good ones", "Ten good ones"])
  for id in 2..2 + others { withdraw(tab, id) }
  withdraw_by_keys(tab, "Change 1")
  tab.press("enter")
  expect tab.is_focused(css(target))
}

test "the queue's chip gets the focus if the withdrawal takes the change out of the table" {
  tab = open_hunt()
  tab.click("Changes")
  tab.type(css("input[type=search]"), "Waiting")
  wait(1s)
  withdraw_by_keys(tab, css("td .change", text: "2"))
  tab.press("enter")
  expect tab.count(css("td .change")) == 3 and tab.is_focused(css("#settled .change"))
}

test "closing a change without withdrawing it gives the focus back to its chip" {
  tab = open_hunt()
  tab.press_in("Change 3", "enter")
  tab.press(each("enter", "escape"))
  expect tab.is_focused("Change 3")
}

test "a rejection that was tried again keeps its evidence, and each try links to the other" {
  tab = open_new_try()
  expect tab.texts(css("#log .words"))[0] == "#1 is tried again as #4."
  tab.press_in("Change 1", "enter")
  expect tab.texts(css(".inspector .verdict p"))[0].starts_with("Rejected at 09:06.")
  expect tab.texts(css(".witnesses li")) == ["Lark 1 at 09:04", "Heron 1 at 09:06"]

  tab.press_in("#4", "enter")
  expect tab.texts(css("#inspector-title"))[0].starts_with("#4 ") and tab.is_focused("Close")
  expect tab.has_text(css("#byline"), "submitted it at 09:00. Its wait: 38 min.")
  expect tab.is_visible("Withdraw it") and tab.texts(css(".other-try button")) == ["#1"]
  if each(true, false) {
    tab.press_in("#1", "enter")
    expect tab.texts(css("#inspector-title"))[0].starts_with("#1 ")
  }

  tab.press("enter")
  expect tab.count(css("dialog")) == 0 and tab.is_focused("Change 1")
}

// Finishes the day, and gives the average wait, the wasted runs, the innocents, the accepted, the
// new tries and the rejections.
fn closing_figures(tab: BrowserTab) -> List<Text> {
  tab.click("Finish the day")
  tab.texts(css("dl > :not(#waiting) .amount")) + tab.texts(css("#innocents .note"))
}

fn story(tab: BrowserTab) -> List<Text> {
  times = tab.texts(css("#log .at"))
  words = tab.texts(css("#log .words"))
  List.filled_by(times.size, line => "{times[line]} {words[line]}").reversed()
}

test "a framed change can be tried again, and both dialogs and the log say who asked" {
  tab = open_with_flaky(["Lark 1", "Heron 1"])
  submit(tab, [good])
  step_to(tab, "09:10")
  tab.press_in("Change 1", "enter")
  tab.press("shift+tab")
  expect tab.is_focused("Try it again")
  tab.press("enter")
  expect tab.texts(css("#inspector-title"))[0].starts_with("#2 ") and tab.is_focused("Close")
  expect tab.texts(css(".other-try")) == ["It's a new try of #1. You asked for this try."]

  tab.press_in("#1", "enter")
  expect tab.texts(css(".inspector .verdict p"))[0].starts_with("Rejected at 09:06.")
  expect tab.texts(css(".witnesses li")) == ["Lark 1 at 09:04", "Heron 1 at 09:06"]
  expect tab.texts(css(".other-try")) == ["You asked for it to be tried again, as #2."]
  expect not tab.is_visible("Try it again")
  tab.press_in("#2", "enter")
  tab.press("enter")
  expect tab.count(css("dialog")) == 0 and tab.is_focused("Change 1")

  expect closing_figures(tab) == ["18 min", "2", "0", "1", "1", "Out of 0 rejections"]
  expect story(tab)[1..]
    == ["09:10 You asked for #1 to be tried again, as #2.", "09:18 Accepted #2."]
  expect tab.texts(css(".rack .alarms")) == List.filled(12, "0 false alarms")
}

test "a new try that's rejected can be tried again too" {
  tab = open_empty_lab()
  submit(tab, [broken])
  try_again_at(tab, "09:10", 1)
  tab.click("Close")
  try_again_at(tab, "09:20", 2)
  tab.click("#2")
  expect tab.texts(css(".other-try")) == [
    "It's a new try of #1. You asked for this try.",
    "You asked for it to be tried again, as #3.",
  ]
  tab.click("Close")
  expect closing_figures(tab) == ["26 min", "6", "0", "0", "2", "Out of 1 rejection"]
  expect story(tab).filter(line => line.contains("Rejected")).map(line => line.cut(',').0[..])
    == ["09:06 Rejected #1", "09:16 Rejected #2", "09:26 Rejected #3"]
}

test "a new try goes behind the changes that are waiting, whose runs carry on" {
  tab = open_empty_lab()
  submit(tab, [broken])
  submit_at(tab, ["09:10", "09:10"])
  try_again_at(tab, "09:12", 1)
  tab.click("Close")
  expect tab.texts(css("#unbatched .change")) == ["4"]
  expect closing_figures(tab) == ["11 min", "3", "0", "2", "1", "Out of 1 rejection"]
  expect story(tab)[2..]
    == ["09:18 Accepted 2 changes, #2–3.", "09:18 Rejected #4, and threw away 1 run."]
}

test "the later half of a clash still clashes when it's tried again" {
  tab = open_empty_lab()
  submit(tab, [pair])
  try_again_at(tab, "09:30", 2)
  tab.click("Close")
  expect truth_of(tab, 1) == ["It's fine by itself."]
  expect closing_figures(tab) == ["24 min", "2", "0", "1", "1", "Out of 1 rejection"]
  expect story(tab).last() == "09:36 Rejected #3, and threw away 2 runs."
  expect truth_of(tab, 3) == ["It's fine by itself, but fails together with #1."]
}

test "a clash is a secret while a half's new try waits, and is named again once that's withdrawn" {
  set_time_limit(120s)
  tab = open_empty_lab()
  submit(tab, [pair])
  try_again_at(tab, "09:30", 2)
  tab.click("Close")
  expect truth_of(tab, 2) == ["It's fine by itself."]
  step_to(tab, "09:32")
  withdraw(tab, 3)
  expect truth_of(tab, 1) == ["It's fine by itself, but fails together with #3."]
  expect truth_of(tab, 2) == ["It's fine by itself, but fails together with #1."]
  expect tab.texts(css(".amount")) == ["12 min", "3", "0", "1", "0", "1"]
  expect tab.texts(css("#innocents .note, #waiting .note"))
    == ["Out of 1 rejection", "2 submitted so far"]
  tab.click("Changes")
  expect tab.texts(css("td:nth-child(6)")) == ["Accepted", "Rejected, tried again", "Withdrawn"]
}

test "only a rejected change has the button, and only while the day is open" {
  tab = open_every_fate()
  is_open = each(true, false)
  if not is_open { tab.click("Finish the day") }
  for id in 1..=6 {
    tab.click("Change {id}")
    expect tab.is_visible("Try it again") == (is_open and id is 2 | 3)
    tab.click("Close")
  }
}

test "each link between tries gives its own cause" {
  tab = open_quarantining(["Lark 1"])
  submit(tab, [broken])
  submit_at(tab, ["09:10", "09:30"])
  try_again_at(tab, "09:50", 4)
  tab.click("#4")
  expect tab.texts(css(".other-try")) == [
    "It's a new try of #1, whose rejection lost a witness to quarantine.",
    "You asked for it to be tried again, as #5.",
  ]
  tab.click("#1")
  expect tab.texts(css(".other-try"))
    == ["Its rejection lost a witness to quarantine, so it was tried again as #4."]
  expect not tab.is_visible("Try it again")
}

// #1 has been rejected, and its dialog has been open for a second.
fn open_rejected(width: Int, height: Int) -> BrowserTab {
  tab = open_empty_lab()
  submit(tab, [broken])
  step(tab, 10)
  tab.resize(width, height)
  tab.click("Change 1")
  wait(1s)
  tab
}

fn middle_of(tab: BrowserTab, target: Str) -> (F64, F64) {
  box = tab.bounding_box(target)
  (box.x + box.width / 2.0, box.y + box.height / 2.0)
}

// Clicks or taps whatever the dialog has at this point of the window.
fn press_at(tab: BrowserTab, point: (F64, F64), is_tap: Bool) {
  box = tab.bounding_box(css("dialog"))
  (x, y) = (point.0 - box.x, point.1 - box.y)
  if is_tap {
    tab.finger_down(css("dialog"), x, y)
    tab.finger_up()
  } else {
    tab.point_at(css("dialog"), x, y)
    tab.pointer_down()
    tab.pointer_up()
  }
}

fn withdrawals(tab: BrowserTab) -> Int { tab.count(css("#log .words"), showing: "You withdrew") }

test "a double click on \"Try it again\" leaves the new try waiting, and a later click withdraws it" {
  set_time_limit(120s)
  (width, height) = each((844, 340), (667, 320))
  is_tap = each(false, true)
  tab = open_rejected(width, height)
  point = middle_of(tab, "Try it again")
  press_at(tab, point, is_tap)
  wait(150ms)
  press_at(tab, point, is_tap)
  expect withdrawals(tab) == 0 and tab.texts(css("#inspector-title"))[0].starts_with("#2 ")
  expect tab.has_text(css(".inspector .verdict"), "It's waiting.") and tab.is_focused("Close")

  wait(1s)
  press_at(tab, middle_of(tab, "Withdraw it"), is_tap)
  expect withdrawals(tab) == 1
}

test "a double click that's aimed at \"Withdraw it\" withdraws that change, and no other" {
  set_time_limit(120s)
  tab = open_empty_lab()
  tab.resize(1280, 800)
  submit(tab, [good, good])
  step(tab, 2)
  tab.click("Change 1")
  wait(1s)
  press_at(tab, middle_of(tab, "Withdraw it"), false)
  wait(150ms)
  tab.pointer_down()
  tab.pointer_up()
  expect tab.texts(css("#log .words")) == ["You withdrew #1, which threw away 3 runs."]
  expect tab.texts(css("#unbatched .change")) == ["2"]
}

// Presses where "Withdraw it" will be, on the Guide's words, and then brings the button there by
// the keyboard, so that this doesn't depend on what the layout puts under it. It returns the point.
fn press_where_withdraw_comes(tab: BrowserTab, is_tap: Bool) -> (F64, F64) {
  tab.press_in("Change 1", "enter")
  wait(1s)
  point = middle_of(tab, "Withdraw it")
  tab.press("escape")
  tab.press("?")
  press_at(tab, point, is_tap)
  tab.press("escape")
  tab.press_in("Change 1", "enter")
  point
}

test "no click or tap withdraws within half a second of another on its spot, whatever that one hit" {
  set_time_limit(120s)
  (width, height) = each((1280, 800), (844, 340), (375, 553))
  is_tap = each(false, true)
  tab = open_empty_lab()
  submit(tab, [good])
  tab.resize(width, height)

  // Each press is this many milliseconds after the one before, and this many pixels from the first.
  bursts: List<List<(Int, F64)>> = [
    [(0, 0.0)],
    [(500, 0.0)],
    [(150, 12.0)],
    [(400, 0.0), (400, -5.0), (400, 5.0)],
  ]
  for burst in bursts {
    (x, y) = press_where_withdraw_comes(tab, is_tap)
    for (gap, drift) in burst {
      wait(Duration.from_ms(gap))
      press_at(tab, (x + drift, y), is_tap)
      expect withdrawals(tab) == 0
    }

    tab.press("escape")
  }
}

test "a second press withdraws nothing however long it's held, and leaves the focus on Close" {
  tab = open_empty_lab()
  submit(tab, [good])
  _ = press_where_withdraw_comes(tab, false)
  wait(300ms)
  tab.pointer_down()
  wait(1s)
  tab.pointer_up()
  expect withdrawals(tab) == 0 and tab.is_focused("Close")
}

type Meant = by_key | after_a_pause | on_another_spot

test "a withdrawal that's meant takes one click, tap or key" {
  set_time_limit(120s)
  is_tap = each(false, true)
  tab = open_empty_lab()
  submit(tab, [good])
  point = press_where_withdraw_comes(tab, is_tap)
  match Meant.all[each(0..Meant.all.size)] {
    :by_key => {
      press_at(tab, point, is_tap)
      tab.press_in("Withdraw it", "enter")
    }
    :after_a_pause => {
      wait(510ms)
      press_at(tab, point, is_tap)
    }
    :on_another_spot => {
      wait(1s)
      press_at(tab, middle_of(tab, css("#inspector-title")), is_tap)
      press_at(tab, point, is_tap)
    }
  }

  expect withdrawals(tab) == 1 and tab.count(css("dialog")) == 1
}

// The top `height` pixels of the target are in the window, with nothing over them. Pointing at them
// would fail, or have to scroll, if they were covered or cut off.
fn expect_in_sight(tab: BrowserTab, target: Str, height: F64) {
  (box, frame) = (tab.bounding_box(target), tab.bounding_box(css("dialog")))
  expect 0.0 <= frame.y <= box.y and box.y + height <= frame.y + frame.height
  for y in [1.0, height - 1.0] { tab.point_at(target, box.width / 2.0, y) }
  expect tab.bounding_box(target) == box
}

fn expect_introduced(tab: BrowserTab, title: Str, verdict: Str) {
  (heading, words) = (css("#inspector-title"), css(".inspector .verdict p"))
  expect tab.texts(heading)[0].starts_with(title) and tab.texts(words)[0].starts_with(verdict)
  expect tab.is_focused("Close")
  for target in [heading, "Close"] {
    expect_in_sight(tab, target, tab.bounding_box(target).height)
  }

  line_height = 20.0
  expect_in_sight(tab, words, line_height)
}

test "on a short screen, a change's dialog opens on its number, title and verdict" {
  set_time_limit(120s)
  (width, height) = each((667, 375), (844, 390), (667, 320), (375, 553))
  tab = open_tab("/")
  tab.resize(width, height)
  tab.click("Pause")
  tab.click("Change 39")
  expect_introduced(tab, "#39 Add tests for group chat", "It's waiting.")
  tab.click("Close")

  // In a narrow window, the table only draws a few rows.
  tab.click("Changes")
  tab.type(css("input[type=search]"), "Translate the calendar")
  wait(1s)
  tab.click("Change 9")
  expect_introduced(tab, "#9 Translate the calendar", "Rejected at 09:16.")
  wait(1s)
  tab.click("Try it again")
  expect_introduced(tab, "#52 Translate the calendar", "It's waiting.")
  wait(1s)
  tab.click("#9")
  expect_introduced(tab, "#9 Translate the calendar", "Rejected at 09:16.")
}

// Turns the wheel until the last run, or the words that there are none, can be read.
fn scroll_to_last_run(tab: BrowserTab) {
  for _ in 0..2 {
    tab.scroll_by(css(".inspector h3"), 0.0, 2000.0)
    if tab.count(css(".runs")) == 1 { tab.scroll_by(css(".runs"), 0.0, 2000.0) }
  }

  last = css(".inspector h3:not(:has(+ .runs)), .runs li:last-child")
  expect_in_sight(tab, last, tab.bounding_box(last).height)
}

test "in any window, each way to a change shows its name and verdict, and the rest scrolls" {
  set_time_limit(240s)
  tab = open_blank_tab()
  if each(false, true) { tab.add_touch_screen() }
  tab.visit("/")
  tab.click("Pause")
  tab.type("Kind of day", "Empty lab")
  tab.type("Retries", "3")
  tab.click("X-ray")
  submit(tab, [good, broken, good])
  withdraw(tab, 3)
  step_to(tab, "09:40")

  // Each window adds a try, so the links lead to dialogs that are as long as the one that's left.
  for round, (width, height) in [(320, 320), (667, 320), (844, 450), (320, 568), (1280, 800)] {
    tab.resize(width, height)
    rejected = if round == 0 { 2 } else { round + 3 }
    for (id, verdict) in [(1, "Accepted"), (3, "You withdrew"), (rejected, "Rejected")] {
      if id != 1 { tab.press("escape") }
      tab.press_in("Change {id}", "enter")
      expect_introduced(tab, "#{id} ", verdict)
      scroll_to_last_run(tab)
    }

    tab.press_in("Try it again", "enter")
    expect_introduced(tab, "#{round + 4} ", "It's waiting.")
    scroll_to_last_run(tab)
    tab.press_in("#{rejected}", "enter")
    expect_introduced(tab, "#{rejected} ", "Rejected")
    tab.press("escape")
    for _ in 0..12 { tab.press("n") }
  }
}
