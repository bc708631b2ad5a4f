import test_tabs { BrowserTab, css, wait }
import ./helpers { broken, good, open_empty_lab, step, submit }

with test_tabs

// #1 has been rejected, and its dialog has been open for a second.
fn open_rejected(width: Int, height: Int) -> BrowserTab {
  tab = open_empty_lab()
  submit(tab, [broken])
  step(tab, 10)
  tab.resize(width, height)
  tab.click("Change 1")
  wait(1s)
  tab
}

fn middle_of(tab: BrowserTab, target: Str) -> (F64, F64) {
  box = tab.bounding_box(target)
  (box.x + box.width / 2.0, box.y + box.height / 2.0)
}

// Clicks or taps whatever the dialog has at this point of the window.
fn press_at(tab: BrowserTab, point: (F64, F64), is_tap: Bool) {
  box = tab.bounding_box(css("dialog"))
  (x, y) = (point.0 - box.x, point.1 - box.y)
  if is_tap {
    tab.finger_down(css("dialog"), x, y)
    tab.finger_up()
  } else {
    tab.point_at(css("dialog"), x, y)
    tab.pointer_down()
    tab.pointer_up()
  }
}

fn withdrawals(tab: BrowserTab) -> Int { tab.count(css("#log .words"), showing: "You withdrew") }

test "a double click on \"Try it again\" leaves the new try waiting, and a later click withdraws it" {
  set_time_limit(120s)
  (width, height) = each((844, 340), (667, 320))
  is_tap = each(false, true)
  tab = open_rejected(width, height)
  point = middle_of(tab, "Try it again")
  press_at(tab, point, is_tap)
  wait(150ms)
  press_at(tab, point, is_tap)
  expect withdrawals(tab) == 0 and tab.texts(css("#inspector-title"))[0].starts_with("#2 ")
  expect tab.has_text(css(".inspector .verdict"), "It's waiting.") and tab.is_focused("Close")

  wait(1s)
  press_at(tab, middle_of(tab, "Withdraw it"), is_tap)
  expect withdrawals(tab) == 1
}

test "a double click that's aimed at \"Withdraw it\" withdraws that change, and no other" {
  set_time_limit(120s)
  tab = open_empty_lab()
  tab.resize(1280, 800)
  submit(tab, [good, good])
  step(tab, 2)
  tab.click("Change 1")
  wait(1s)
  press_at(tab, middle_of(tab, "Withdraw it"), false)
  wait(150ms)
  tab.pointer_down()
  tab.pointer_up()
  expect tab.texts(css("#log .words")) == ["You withdrew #1, which threw away 3 runs."]
  expect tab.texts(css("#unbatched .change")) == ["2"]
}

// Presses where "Withdraw it" will be, on the Guide's words, and then brings the button there by
// the keyboard, so that this doesn't depend on what the layout puts under it. It returns the point.
fn press_where_withdraw_comes(tab: BrowserTab, is_tap: Bool) -> (F64, F64) {
  tab.press_in("Change 1", "enter")
  wait(1s)
  point = middle_of(tab, "Withdraw it")
  tab.press("escape")
  tab.press("?")
  press_at(tab, point, is_tap)
  tab.press("escape")
  tab.press_in("Change 1", "enter")
  point
}

test "no click or tap withdraws within half a second of another on its spot, whatever that one hit" {
  set_time_limit(120s)
  (width, height) = each((1280, 800), (844, 340), (375, 553))
  is_tap = each(false, true)
  tab = open_empty_lab()
  submit(tab, [good])
  tab.resize(width, height)

  // Each press is this many milliseconds after the one before, and this many pixels from the first.
  bursts: List<List<(Int, F64)>> = [
    [(0, 0.0)],
    [(500, 0.0)],
    [(150, 12.0)],
    [(400, 0.0), (400, -5.0), (400, 5.0)],
  ]
  for burst in bursts {
    (x, y) = press_where_withdraw_comes(tab, is_tap)
    for (gap, drift) in burst {
      wait(Duration.from_ms(gap))
      press_at(tab, (x + drift, y), is_tap)
      expect withdrawals(tab) == 0
    }

    tab.press("escape")
  }
}

test "a second press withdraws nothing however long it's held, and leaves the focus on Close" {
  tab = open_empty_lab()
  submit(tab, [good])
  _ = press_where_withdraw_comes(tab, false)
  wait(300ms)
  tab.pointer_down()
  wait(1s)
  tab.pointer_up()
  expect withdrawals(tab) == 0 and tab.is_focused("Close")
}

type Meant = by_key | after_a_pause | on_another_spot

test "a withdrawal that's meant takes one click, tap or key" {
  set_time_limit(120s)
  is_tap = each(false, true)
  tab = open_empty_lab()
  submit(tab, [good])
  point = press_where_withdraw_comes(tab, is_tap)
  match Meant.all[each(0..Meant.all.size)] {
    :by_key => {
      press_at(tab, point, is_tap)
      tab.press_in("Withdraw it", "enter")
    }
    :after_a_pause => {
      wait(510ms)
      press_at(tab, point, is_tap)
    }
    :on_another_spot => {
      wait(1s)
      press_at(tab, middle_of(tab, css("#inspector-title")), is_tap)
      press_at(tab, point, is_tap)
    }
  }

  expect withdrawals(tab) == 1 and tab.count(css("dialog")) == 1
}
