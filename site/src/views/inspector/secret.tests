// What a change's dialog gives away of a clash, and when.
import test_tabs { BrowserTab, css }
import ../helpers {
  good, make_flaky, open_empty_lab, open_frame_up, pair, put_model_in_drawer, step, step_to, submit,
  truth_of, try_again_at, withdraw,
}

with test_tabs

test "the later half of a clash names the earlier" {
  tab = open_empty_lab()
  submit(tab, [good, "Two that only fail together"])
  tab.click("Finish the day")
  expect tab.texts(css("#settled .rejected")) == ["3"]
  tab.click("Change 3")
  expect tab.texts(css("#truth")) == ["It's fine by itself, but fails together with #2."]
}

fn open_one_at_a_time(choices: [Str]) -> BrowserTab {
  tab = open_empty_lab()
  tab.type("Batch size", "1")
  tab.type("Batches at once", "1")
  submit(tab, choices)
  tab
}

test "half of a clash names the other only under the X-ray, or once both are settled" {
  tab = open_one_at_a_time([pair])
  step(tab, 8)
  expect truth_of(tab, 1) == ["It's fine by itself."]
  tab.click("X-ray")
  expect truth_of(tab, 1) == ["It's fine by itself, but fails together with #2."]
  tab.click("X-ray")

  step(tab, 6)
  expect truth_of(tab, 1) == ["It's fine by itself, but fails together with #2."]
  expect truth_of(tab, 2) == ["It's fine by itself, but fails together with #1."]
}

test "an innocent half of a clash is called one, and names the other once that's settled too" {
  tab = open_frame_up()
  withdraw(tab, 1)
  tab.click("X-ray")
  tab.type("Batch size", "1")
  tab.type("Batches at once", "1")
  submit(tab, [pair])
  step(tab, 8)
  expect truth_of(tab, 2) == ["It was innocent. It's fine by itself."]
  withdraw(tab, 3)
  expect truth_of(tab, 2) == ["It was innocent. It's fine by itself, but fails together with #3."]
}

type Ending = accepted | framed | withdrawn | other_withdrawn | other_stuck

// Settles one of #1 and #2, and gives all that the page then shows of them without the X-ray.
fn all_that_shows(choices: [Str], ending: Ending) -> List<Text> {
  tab = open_one_at_a_time(choices)
  match ending {
    :accepted => step(tab, 8)
    :framed => {
      make_flaky(tab, ["Lark 1", "Lark 2"])
      step(tab, 8)
    }
    :withdrawn => withdraw(tab, 1)
    :other_withdrawn => withdraw(tab, 2)
    :other_stuck => {
      step(tab, 8)
      for model in ["Lark", "Heron", "Dodo"] { put_model_in_drawer(tab, model) }

      // This doesn't wait for "In hindsight", whose replays test the other half, and rightly
      // differ.
      tab.click("Finish the day")
    }
  }

  expect tab.texts(css("#waiting .amount")) == ["1"]
  var shown: List<Text> = [tab.screen()]
  for id in tab.texts(css(".change")) {
    shown.push(tab.attribute(css(".change", text: id), "class") else "")
    tab.click("Change {id}")
    shown.push(tab.screen())
    tab.click("Close")
  }

  tab.close()
  shown
}

test "while its other half waits, nothing tells half of a clash from a good change" {
  set_time_limit(120s)
  ending = Ending.all[each(0..Ending.all.size)]
  shown = all_that_shows([pair], ending)
  expect shown == all_that_shows([good, good], ending)

  // That would be untrue of the half.
  expect not shown.any(screen => screen.contains("nothing wrong"))
}

test "a clash is a secret while a half's new try waits, and is named again once that's withdrawn" {
  set_time_limit(120s)
  tab = open_empty_lab()
  submit(tab, [pair])
  try_again_at(tab, "09:30", 2)
  tab.click("Close")
  expect truth_of(tab, 2) == ["It's fine by itself."]
  step_to(tab, "09:32")
  withdraw(tab, 3)
  expect truth_of(tab, 1) == ["It's fine by itself, but fails together with #3."]
  expect truth_of(tab, 2) == ["It's fine by itself, but fails together with #1."]
  expect tab.texts(css(".amount")) == ["12 min", "3", "0", "1", "0", "1"]
  expect tab.texts(css("#innocents .note, #waiting .note"))
    == ["Out of 1 rejection", "2 submitted so far"]
  tab.click("Changes")
  expect tab.texts(css("td:nth-child(6)")) == ["Accepted", "Rejected, tried again", "Withdrawn"]
}
