import ../rules/plan { Policy }
import ./changes { Defect }
import ./helpers { day_of, lab_quarantining, lab_with_flaky, played, submit_at }

test "an empty day scores nothing" {
  score = Score.of(Lab(day_of([])))
  expect score.average_wait == 0 and score.longest_wait == 0 and score.wasted_percent() == 0
}

test "a hunt for one culprit is scored as worked out by hand" {
  lab = played(day_of([:sound, :sound, :broken, :sound]), Policy { batch_size: 4 })

  // The waits are 12, 12, 18 and 26. There are four rounds of three runs, and a Lark starts a
  // second run of #3. That one is wasted, with the Dodo's run of #3 and the whole first round.
  expect Score.of(lab) == Score {
    submitted: 4,
    waiting: 0,
    accepted: 3,
    rejected: 1,
    innocents: 0,
    bugs_shipped: 0,
    new_tries: 0,
    average_wait: 17,
    longest_wait: 26,
    runs: 13,
    wasted_runs: 5,
  }

  lengths = queue_lengths(lab)
  expect [0, 11, 12, 18, 26].map(minute => lengths[minute]) == [4, 4, 2, 1, 0]
}

test "a change that's still waiting counts toward the wait, and a withdrawn one doesn't" {
  var lab = Lab(day_of([:sound, :sound]))
  lab.run_until(clock.opening + 1)
  expect lab.withdraw(1) is not none
  lab.run_until(clock.opening + 7)
  expect Score.of(lab).average_wait == 7
}

test "an innocent is a rejected change with nothing wrong with it" {
  pair = [Defect.clash(0); 2]
  expect Score.of(played(day_of(pair), Policy { batch_size: 1 })).innocents == 0

  // Two lemons frame the first half of the clash, which leaves the second half harmless.
  day = day_of(pair, flaky: [:lark_1, :lark_2, :lark_3])
  expect Score.of(played(day, Policy { batch_size: 1 })).innocents == 2
}

test "a bug ships only when the model that shows it isn't required" {
  var lab = Lab(day_of([:broken_on(:dodo), :broken_on(:lark), :broken]))
  expect lab.set_required(:dodo, false)
  lab.run_until(clock.midnight)
  expect Score.of(lab).bugs_shipped == 1 and Score.of(lab).rejected == 2
}

data Figures {
  average_wait: Int,
  wasted_runs: Int,
  innocents: Int,
  rejected: Int,
  accepted: Int,
  new_tries: Int,
}

fn closing_figures(take lab: Lab) -> Figures {
  lab.run_until(clock.midnight)
  Score { average_wait, wasted_runs, innocents, rejected, accepted, new_tries, .. } = Score.of(lab)
  Figures { average_wait, wasted_runs, innocents, rejected, accepted, new_tries }
}

test "an innocent that's accepted on a new try counts once, and has waited since it was submitted" {
  var lab = lab_quarantining([:lark_1, :heron_1])
  submit_at(edit lab, [0, 10, 30])
  expect closing_figures(lab) == Figures {
    average_wait: 22,
    wasted_runs: 2,
    innocents: 0,
    rejected: 0,
    accepted: 3,
    new_tries: 1,
  }

  lab.run_until(clock.midnight)
  lengths = queue_lengths(lab)
  expect [0, 6, 10, 18, 30, 38, 50].map(minute => lengths[minute]) == [1, 1, 2, 1, 2, 1, 0]

  var never_lab = lab_with_flaky([:lark_1, :heron_1])
  submit_at(edit never_lab, [0, 10, 30])
  expect closing_figures(never_lab) == Figures {
    average_wait: 7,
    wasted_runs: 2,
    innocents: 1,
    rejected: 1,
    accepted: 2,
    new_tries: 0,
  }
}

test "a broken change that's rejected twice counts once" {
  var lab = lab_quarantining([:lark_1])
  submit_at(edit lab, [0], defect: :broken)
  submit_at(edit lab, [10, 30])
  expect closing_figures(lab) == Figures {
    average_wait: 20,
    wasted_runs: 4,
    innocents: 0,
    rejected: 1,
    accepted: 2,
    new_tries: 1,
  }
}

test "a submission whose new try is withdrawn counts by its rejection, and isn't tried again" {
  var lab = lab_quarantining([:lark_1, :heron_1])
  submit_at(edit lab, [0, 10, 30])
  lab.run_until(clock.opening + 38)
  expect lab.withdraw(4) is not none
  submit_at(edit lab, [40])

  // The waits are 6, 8, 8 and 12.
  expect closing_figures(lab) == Figures {
    average_wait: 9,
    wasted_runs: 2,
    innocents: 1,
    rejected: 1,
    accepted: 3,
    new_tries: 1,
  }

  lab.run_until(clock.midnight)
  expect lab.quarantine.has(:heron_1)
}
