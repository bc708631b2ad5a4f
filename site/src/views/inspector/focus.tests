// Where the keyboard's focus goes as a change is withdrawn, and as its dialog closes.
import test_tabs { BrowserTab, css, wait }
import ../helpers { good, open_empty_lab, open_hunt, put_model_in_drawer, step, submit, withdraw }

with test_tabs

// Opens a change and withdraws it, by the keyboard alone.
fn withdraw_by_keys(tab: BrowserTab, chip: Str) {
  tab.press_in(chip, "enter")
  tab.press("shift+tab")
  expect tab.is_focused("Withdraw it")
  tab.press("enter")
}

test "after a withdrawal the focus goes to Close, and then to the change's chip" {
  tab = open_empty_lab()
  submit(tab, [good, good, good])
  step(tab, 2)
  withdraw_by_keys(tab, "Change 2")
  expect tab.is_focused("Close")
  tab.press("enter")
  expect tab.is_focused("Change 2")
}

type Place = batch | up_next | changes_table | last_of_the_day

test "wherever a change is withdrawn from, and however its dialog closes, its chip gets the focus" {
  set_time_limit(120s)
  place = Place.all[each(0..Place.all.size)]
  tab = open_empty_lab()
  submit(tab, [good, good])
  match place {
    :batch => step(tab, 2)
    :up_next => {}
    :changes_table => tab.click("Changes")
    :last_of_the_day => {
      withdraw(tab, 1)
      put_model_in_drawer(tab, "Dodo")
      tab.click("16×")
      tab.click("Play")
      wait(31s)
      tab.click("Pause")
    }
  }

  chip = css(if place == :changes_table { "td .change" } else { ".stacks .change" }, text: "2")
  withdraw_by_keys(tab, chip)
  expect tab.is_focused("Close")
  tab.press(each("enter", "escape"))
  expect tab.is_focused(chip) and tab.count(css(".report")) == Int(place == :last_of_the_day)
}

test "the queue gets the focus only if the withdrawn change's chip isn't shown" {
  set_time_limit(120s)

  // The lane puts a minute's withdrawals in the order of their numbers. It holds 21, and at 390
  // wide it has room for 6.
  (width, others, target): (Int, Int, Str) =
    each((1440, 21, "#queue"), (390, 6, "#queue"), (390, 5, "#settled .change:first-child"))
  tab = open_empty_lab()
  tab.resize(width, 900)
  submit(tab, ["Ten good ones", "Ten good ones", "Ten good ones"])
  for id in 2..2 + others { withdraw(tab, id) }
  withdraw_by_keys(tab, "Change 1")
  tab.press("enter")
  expect tab.is_focused(css(target))
}

test "the queue's chip gets the focus if the withdrawal takes the change out of the table" {
  tab = open_hunt()
  tab.click("Changes")
  tab.type(css("input[type=search]"), "Waiting")
  wait(1s)
  withdraw_by_keys(tab, css("td .change", text: "2"))
  tab.press("enter")
  expect tab.count(css("td .change")) == 3 and tab.is_focused(css("#settled .change"))
}

test "closing a change without withdrawing it gives the focus back to its chip" {
  tab = open_hunt()
  tab.press_in("Change 3", "enter")
  tab.press(each("enter", "escape"))
  expect tab.is_focused("Change 3")
}
