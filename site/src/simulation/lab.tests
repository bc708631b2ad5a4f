import ../rules/evidence
import ./score
import ./helpers {
  day_of, lab_quarantining, lab_with_flaky, played, put_in_drawer, request_try_at, submit_at,
}

fn story(lab: Lab) -> List<(Int, Event)> {
  lab.log.map(entry => (entry.at - clock.opening, entry.event))
}

test "three stacked batches are accepted together when the slowest model has passed them" {
  lab = played(day_of([Defect.sound; 6]), Policy { batch_size: 2 })
  expect story(lab) == [(8, :accepted([1, 2, 3, 4, 5, 6]))]
  expect lab.runs.size == 9 and not lab.runs.any(run => run.is_wasted())
}

test "a failed batch is halved until the culprit stands alone" {
  lab = played(day_of([:sound, :sound, :broken, :sound]), Policy { batch_size: 4 })

  // The Lark fails all four at 4 minutes, and the lower half passes by 12. Then #3 fails alone on
  // a Lark at 16 and on a Heron at 18, and #4 is tested afresh.
  expect story(lab) == [
    (4, :split([1, 2, 3, 4])),
    (12, :accepted([1, 2])),
    (12, :split([3, 4])),
    (18, :rejected(3, 5)),
    (26, :accepted([4])),
  ]
}

test "a pass on top of a change that's then rejected is thrown away" {
  lab = played(day_of([:broken_on(:dodo), :sound]), Policy { batch_size: 1 })
  hopeful = lab.runs.filter(run => run.changes == [1, 2] and run.outcome == :passed)
  expect hopeful.size == 2 and hopeful.all(run => run.voided_by == 1 and run.is_wasted())
  expect lab.ledger.acceptances[0].passes.all(pass => pass.stack == [2])
}

test "of two changes that clash, the later is rejected, whether or not they share a batch" {
  lab = played(day_of([:clash(0), :sound, :clash(0)]), Policy { batch_size: each(1, 2, 3) })
  expect lab.ledger.line == [1, 2] and lab.ledger.removed == [3]
  expect not truth.is_top_faultless(lab.ledger.rejections[0].stack, lab.changes)
}

test "one phone that fails everything gets nobody rejected" {
  day = day_of([Defect.sound; 30], flaky: [:lark_1])
  lab = played(day, Policy { batch_size: each(1, 4), retries: each(0, 1) })
  expect lab.ledger.accepted_count == 30
  expect lab.runs.all(run => run.is_false_alarm == (run.outcome == :failed))
}

test "two flaky phones can frame an innocent change, unless there's a retry" {
  day = day_of([:sound], flaky: [:lark_1, :lark_2])
  expect played(day, Policy { retries: 0 }).ledger.removed == [1]
  expect played(day, Policy { retries: 1 }).ledger.removed == []
}

// The plain way to run a lab: take the changes one at a time, and keep each that works.
fn sift(defects: [Defect]) -> List<ChangeId> {
  var kept = List<ChangeId>()
  for place, defect in defects {
    is_clashing = defect is :clash(_) and kept.any(id => defects[id - 1] == defect)
    if defect is :sound | :clash(_) and not is_clashing { kept.push(place + 1) }
  }

  kept
}

test "on reliable phones, any policy keeps the same changes as testing them singly" (
  scenario: day.Scenario,
  number: u8,
  policy: Policy,
) {
  drawn = Day.of(scenario, number).submissions
  defects = drawn[..min(drawn.size, 60)].map(submission => submission.defect)
  lab = played(day_of(defects), policy)
  expect lab.ledger.waiting().is_empty()
  expect lab.ledger.line == sift(defects)
}

test "withdrawing a change stops the runs that include it, and leaves the batch under it alone" {
  var lab = Lab(day_of([Defect.sound; 4]), policy: Policy { batch_size: 2 })
  lab.run_until(clock.opening + 5)
  expect lab.withdraw(3) == 3
  expect lab.active.map(busy => busy.stack) == [[1, 2], [1, 2]]
  expect lab.plan.batches.map(batch => batch.height) == [2]
  expect lab.withdraw(3) is none and lab.withdraw(99) is none

  lab.run_until(clock.midnight)
  expect story(lab) == [(5, :withdrawn(3, 3)), (8, :accepted([1, 2])), (13, :accepted([4]))]
}

test "a run that's unplugged is started again on another phone" {
  var lab = Lab(day_of([:sound]))
  lab.run_until(clock.opening + 7)
  expect lab.set_duty(:dodo_1, :drawer)
  lab.run_until(clock.midnight)
  expect lab.change(1).left_at == clock.opening + 15
  expect lab.runs.filter(run => run.is_wasted()).map(run => run.phone) == [:dodo_1]
}

test "dropping a model frees its phones at once" {
  var lab = Lab(day_of([:sound]))
  lab.tick()
  expect lab.set_required(:dodo, false)
  expect lab.active.map(busy => busy.phone) == [:lark_1, :heron_1]
}

test "a bug that gets through on a dropped model isn't blamed on later changes" {
  var lab = Lab(day_of([:broken_on(:dodo)]))
  expect lab.set_required(:dodo, false)
  lab.run_until(clock.opening + 10)
  expect lab.set_required(:dodo, true)
  lab.submit(:sound)
  lab.run_until(clock.midnight)
  expect lab.ledger.line == [1, 2] and lab.ledger.accepted_count == 2
}

test "nor are the failures that it caused before its model was dropped" {
  var lab = Lab(day_of([:broken_on(:lark), :sound]), policy: Policy { batch_size: 1, retries: 3 })
  put_in_drawer(edit lab, [:dodo_2, :dodo_3])

  // By now two Larks have failed #2 on top of #1, and the only Dodo has passed just #1.
  lab.run_until(clock.opening + 8)
  expect evidence.has_two_phones(lab.ledger.strikes(2))
  expect lab.set_required(:lark, false)
  lab.tick()
  expect lab.ledger.accepted_count == 1

  expect lab.set_required(:lark, true)
  lab.set_policy(Policy { retries: 0 })
  lab.run_until(clock.midnight)
  expect lab.ledger.line == [1, 2] and lab.ledger.accepted_count == 2
  expect not lab.runs.any(run => run.is_false_alarm)
}

test "a clash is harmless once its other half is withdrawn" {
  var lab = Lab(day_of([]))
  lab.submit_clashing_pair()
  lab.run_until(clock.opening + 5)
  expect lab.withdraw(1) is not none
  lab.run_until(clock.midnight)
  expect lab.ledger.line == [2] and lab.ledger.accepted_count == 1
}

test "a lab with more work than a day holds closes at midnight, and decides nothing after it" {
  var lab = Lab(day_of([]), policy: Policy { batch_size: 6, retries: 2, lookahead: 1 })
  for _ in 0..40 { lab.submit_clashing_pair() }
  lab.run_until(clock.midnight + 60)
  expect lab.is_closed() and lab.now == clock.midnight
  expect lab.withdraw(80) is none and lab.change(80).fate == :waiting
  lab.submit(:sound)
  expect lab.changes.size == 80
}

fn starts_of(lab: Lab, phone: Phone) -> List<Int> {
  lab.runs.filter(run => run.phone == phone).map(run => run.start - clock.opening)
}

test "a phone is quarantined when its failure proves false, and a spare takes its turns" {
  var lab = lab_quarantining([:lark_1])
  submit_at(edit lab, [0, 10, 20])
  lab.run_until(clock.midnight)
  expect story(lab)[..3]
    == [(8, :accepted([1])), (8, :quarantined(:lark_1, 1)), (8, :stood_in(:lark_4, :lark_1))]
  expect starts_of(lab, :lark_1) == [0] and starts_of(lab, :lark_4) == [20]
  expect lab.shelf == Shelf()
}

test "a released phone works until it raises another false alarm" {
  var lab = lab_quarantining([:lark_1])
  submit_at(edit lab, [0, 10])
  expect lab.release(:lark_1) and lab.effective_duty(:lark_4) == :drawer
  submit_at(edit lab, [20])
  lab.run_until(clock.midnight)
  expect story(lab)[3..] == [
    (10, :released(:lark_1, :lark_4)),
    (18, :accepted([2])),
    (28, :accepted([3])),
    (28, :quarantined(:lark_1, 1)),
    (28, :stood_in(:lark_4, :lark_1)),
  ]
  expect starts_of(lab, :lark_1) == [0, 20] and not lab.release(:lark_1)
}

test "a release stops the stand-in's run, and so does putting the quarantined phone in the drawer" {
  var lab = lab_quarantining([:lark_1])
  submit_at(edit lab, [0, 10, 20])
  lab.tick()
  expect if each(true, false) { lab.release(:lark_1) } else { lab.set_duty(:lark_1, :drawer) }
  expect lab.runs.filter(run => run.outcome == :stopped).map(run => run.phone) == [:lark_4]
}

test "a stand-in for a phone that's kept for the front batch tests no other" {
  var lab = lab_quarantining([:lark_1])
  lab.set_policy(Policy { batch_size: 1 })
  submit_at(edit lab, [0, 10, 10, 10])
  expect lab.set_duty(:lark_1, :front_only) and lab.set_duty(:lark_2, :drawer)
  lab.run_until(clock.opening + 17)
  expect lab.runs.filter(run => run.phone == :lark_4).map(run => run.changes) == [[2]]
}

test "a lower limit waits for the next acceptance, and Never releases nobody" {
  var lab = lab_with_flaky([:lark_1])
  lab.set_alarm_limit(2)
  submit_at(edit lab, [0, 10])
  lab.set_alarm_limit(1)
  lab.run_until(clock.opening + 17)
  expect not lab.quarantine.has(:lark_1)
  lab.tick()
  lab.set_alarm_limit(none)
  submit_at(edit lab, [20, 30])
  expect lab.quarantine.has(:lark_1) and starts_of(lab, :lark_1) == [0]
}

test "a quarantined phone's failure is forgotten before it can split a batch" {
  var lab = lab_quarantining([:heron_1, :dodo_2])
  submit_at(edit lab, [0, 0, 0, 1, 1, 1])
  lab.run_until(clock.midnight)
  expect story(lab).has((26, :quarantined(:heron_1, 1)))
  expect story(lab).filter(((at, _)) => at >= 48) == [
    (48, :accepted([4])),
    (48, :quarantined(:dodo_2, 1)),
    (48, :stood_in(:dodo_4, :dodo_2)),
    (56, :accepted([5, 6])),
  ]
  expect lab.ledger.acceptances.last()?.passes.any(pass => pass.phone == :dodo_4) == true
  expect lab.ledger.accepted_count == 6 and score.Score.of(lab).average_wait == 38

  var never_lab = lab_with_flaky([:heron_1, :dodo_2])
  submit_at(edit never_lab, [0, 0, 0, 1, 1, 1])
  never_lab.run_until(clock.opening + 40)
  expect never_lab.change(4).fate is :rejected(_) and never_lab.change(4).left_at == never_lab.now
}

test "the phone with most false alarms goes first, and the last two of a model work on" {
  var lab = lab_quarantining([:lark_1, :lark_2, :lark_4])
  lab.set_policy(Policy { batch_size: 1 })
  submit_at(edit lab, [0, 0, 0, 10])
  lab.run_until(clock.midnight)
  expect story(lab)[1..] == [
    (8, :accepted([1, 2, 3])),
    (8, :quarantined(:lark_2, 2)),
    (8, :stood_in(:lark_4, :lark_2)),
    (8, :quarantined(:lark_1, 1)),
    (18, :accepted([4])),
  ]
  expect lab.false_alarms()[Int(Phone.lark_4)] == 1 and lab.effective_duty(:lark_4) == :any_batch
}

test "a rejection that loses a witness to quarantine gives one new try, and stands" {
  var lab = lab_quarantining([:lark_1, :heron_1])
  submit_at(edit lab, [0, 10, 30])
  lab.run_until(clock.midnight)
  expect story(lab) == [
    (6, :rejected(1, 2)),
    (18, :accepted([2])),
    (38, :accepted([3])),
    (38, :quarantined(:lark_1, 1)),
    (38, :stood_in(:lark_4, :lark_1)),
    (38, :tried_after_quarantine(1, 4)),
    (50, :accepted([4])),
    (50, :quarantined(:heron_1, 1)),
    (50, :stood_in(:heron_4, :heron_1)),
  ]
  expect lab.change(1).fate == :rejected(0) and lab.ledger.line == [2, 3, 4]
}

test "a new try of a broken change is rejected again" {
  var lab = lab_quarantining([:lark_1])
  submit_at(edit lab, [0], defect: :broken)
  submit_at(edit lab, [10, 30])
  lab.run_until(clock.midnight)
  expect lab.change(4).left_at == clock.opening + 44
  expect lab.ledger.rejections.map(made => made.failures.map(failure => failure.phone))
    == [[:lark_1, :heron_1], [:lark_4, :heron_1]]
}

test "a new try keeps the day open" {
  var lab = lab_quarantining([:lark_1, :heron_1])
  submit_at(edit lab, [0, 10, 479])
  lab.run_until(clock.midnight)
  expect lab.change(3).left_at == clock.opening + 487 and lab.now == clock.opening + 499
}

test "a new try of half of a clash still clashes, and not with its own first try" {
  var lab = lab_quarantining([:lark_1, :heron_1])
  lab.set_policy(Policy { batch_size: 1, lookahead: 1 })
  lab.submit_clashing_pair()
  is_other_kept = each(true, false)
  if not is_other_kept { expect lab.withdraw(2) is not none }
  submit_at(edit lab, [20, 40])
  lab.run_until(clock.midnight)
  expect lab.change(1).next_try is some(id)
    and (lab.change(id).fate is :rejected(_)) == is_other_kept
  expect score.Score.of(lab).innocents == 0
}

test "the owner can have a framed change tried again, and its rejection stands" {
  var lab = lab_with_flaky([:lark_1, :heron_1])
  submit_at(edit lab, [0])
  request_try_at(edit lab, 10, 1)
  lab.run_until(clock.midnight)
  expect story(lab) == [(6, :rejected(1, 2)), (10, :try_requested(1, 2)), (18, :accepted([2]))]
  expect lab.change(1).fate == :rejected(0) and lab.false_alarms().sum() == 0
}

test "a try that the owner asks for joins the back of the queue, and stops no run" {
  var lab = Lab(day_of([:broken]))
  submit_at(edit lab, [10, 10])
  request_try_at(edit lab, 12, 1)
  expect lab.ledger.waiting() == [2, 3, 4] and lab.active.size == 3
  lab.run_until(clock.midnight)
  expect story(lab)[2..] == [(18, :accepted([2, 3])), (18, :rejected(4, 1))]
}

test "only a submission's latest try can be tried again, if it was rejected and the day is open" {
  var lab = Lab(day_of([:broken]))
  request_try_at(edit lab, 10, 1)
  expect lab.request_try(1) is none and lab.request_try(2) is none
  lab.run_until(clock.opening + 20)
  expect lab.request_try(1) is none and lab.request_try(2) == 3
  expect lab.withdraw(3) is not none
  submit_at(edit lab, [20])
  submit_at(edit lab, [30], defect: :broken)
  expect lab.change(4).fate is :accepted(_)
  for id in 1..=4 { expect lab.request_try(id) is none }

  lab.run_until(clock.midnight)
  expect lab.change(5).fate is :rejected(_) and lab.request_try(5) is none
}

test "quarantine doesn't try again a rejection that the owner already has" {
  var lab = lab_quarantining([:lark_1, :heron_1])
  submit_at(edit lab, [0])
  request_try_at(edit lab, 10, 1)
  submit_at(edit lab, [30])
  lab.run_until(clock.midnight)
  expect lab.quarantine.has(:lark_1) and lab.changes.map(change => change.serial) == [0, 0, 1]
}

test "a try that the owner asks for keeps the day open" {
  var lab = Lab(day_of([:broken]))
  request_try_at(edit lab, 479, 1)
  lab.run_until(clock.midnight)
  expect lab.now == clock.opening + 485
}
