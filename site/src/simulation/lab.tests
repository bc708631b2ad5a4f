import ../rules/evidence
import ./helpers { day_of, played }

fn story(lab: Lab) -> List<(Int, Event)> {
  lab.log.map(entry => (entry.at - clock.opening, entry.event))
}

test "three stacked batches are accepted together when the slowest model has passed them" {
  lab = played(day_of([Defect.sound; 6]), Policy { batch_size: 2 })
  expect story(lab) == [(8, :accepted([1, 2, 3, 4, 5, 6]))]
  expect lab.runs.size == 9 and not lab.runs.any(run => run.is_wasted())
}

test "a failed batch is halved until the culprit stands alone" {
  lab = played(day_of([:sound, :sound, :broken, :sound]), Policy { batch_size: 4 })

  // The Lark fails all four at 4 minutes, and the lower half passes by 12. Then #3 fails alone on
  // a Lark at 16 and on a Heron at 18, and #4 is tested afresh.
  expect story(lab) == [
    (4, :split([1, 2, 3, 4])),
    (12, :accepted([1, 2])),
    (12, :split([3, 4])),
    (18, :rejected(3, 5)),
    (26, :accepted([4])),
  ]
}

test "a pass on top of a change that's then rejected is thrown away" {
  lab = played(day_of([:broken_on(:dodo), :sound]), Policy { batch_size: 1 })
  hopeful = lab.runs.filter(run => run.changes == [1, 2] and run.outcome == :passed)
  expect hopeful.size == 2 and hopeful.all(run => run.voided_by == 1 and run.is_wasted())
  expect lab.ledger.acceptances[0].passes.all(pass => pass.stack == [2])
}

test "of two changes that clash, the later is rejected, whether or not they share a batch" {
  lab = played(day_of([:clash(0), :sound, :clash(0)]), Policy { batch_size: each(1, 2, 3) })
  expect lab.ledger.line == [1, 2] and lab.ledger.removed == [3]
  expect not truth.is_innocent(lab.ledger.rejections[0].stack, lab.changes)
}

test "one phone that fails everything gets nobody rejected" {
  var day = day_of([Defect.sound; 30])
  day.flakiness[Int(Phone.lark_1)] = 100
  lab = played(day, Policy { batch_size: each(1, 4), retries: each(0, 1) })
  expect lab.ledger.accepted_count == 30
  expect lab.runs.all(run => run.is_false_alarm == (run.outcome == :failed))
}

test "two flaky phones can frame an innocent change, unless there's a retry" {
  var day = day_of([:sound])
  day.flakiness[Int(Phone.lark_1)] = 100
  day.flakiness[Int(Phone.lark_2)] = 100
  expect played(day, Policy { retries: 0 }).ledger.removed == [1]
  expect played(day, Policy { retries: 1 }).ledger.removed == []
}

// The plain way to run a lab: take the changes one at a time, and keep each that works.
fn sift(defects: [Defect]) -> List<ChangeId> {
  var kept = List<ChangeId>()
  for place, defect in defects {
    is_clashing = defect is :clash(_) and kept.any(id => defects[id - 1] == defect)
    if defect is :sound | :clash(_) and not is_clashing { kept.push(place + 1) }
  }

  kept
}

test "on reliable phones, any policy keeps the same changes as testing them singly" (
  scenario: day.Scenario,
  number: u8,
  policy: Policy,
) {
  drawn = Day.of(scenario, number).submissions
  defects = drawn[..min(drawn.size, 60)].map(submission => submission.defect)
  lab = played(day_of(defects), policy)
  expect lab.ledger.waiting().is_empty()
  expect lab.ledger.line == sift(defects)
}

test "withdrawing a change stops the runs that include it, and leaves the batch under it alone" {
  var lab = Lab(day_of([Defect.sound; 4]), policy: Policy { batch_size: 2 })
  lab.run_until(clock.opening + 5)
  expect lab.withdraw(3) == 3
  expect lab.active.map(busy => busy.stack) == [[1, 2], [1, 2]]
  expect lab.plan.batches.map(batch => batch.height) == [2]
  expect lab.withdraw(3) is none and lab.withdraw(99) is none

  lab.run_until(clock.midnight)
  expect story(lab) == [(5, :withdrawn(3, 3)), (8, :accepted([1, 2])), (13, :accepted([4]))]
}

test "a run that's unplugged is started again on another phone" {
  var lab = Lab(day_of([:sound]))
  lab.run_until(clock.opening + 7)
  expect lab.assign(:dodo_1, :drawer)
  lab.run_until(clock.midnight)
  expect lab.change(1).left_at == clock.opening + 15
  expect lab.runs.filter(run => run.is_wasted()).map(run => run.phone) == [:dodo_1]
}

test "dropping a model frees its phones at once" {
  var lab = Lab(day_of([:sound]))
  lab.tick()
  expect lab.set_required(:dodo, false)
  expect lab.active.map(busy => busy.phone) == [:lark_1, :heron_1]
}

test "a bug that gets through on a dropped model isn't blamed on later changes" {
  var lab = Lab(day_of([:broken_on(:dodo)]))
  expect lab.set_required(:dodo, false)
  lab.run_until(clock.opening + 10)
  expect lab.set_required(:dodo, true)
  lab.submit(:sound)
  lab.run_until(clock.midnight)
  expect lab.ledger.line == [1, 2] and lab.ledger.accepted_count == 2
}

test "nor are the failures that it caused before its model was dropped" {
  var lab = Lab(day_of([:broken_on(:lark), :sound]), policy: Policy { batch_size: 1, retries: 3 })
  expect lab.assign(:dodo_2, :drawer) and lab.assign(:dodo_3, :drawer)

  // By now two Larks have failed #2 on top of #1, and the only Dodo has passed just #1.
  lab.run_until(clock.opening + 8)
  expect evidence.has_two_phones(lab.ledger.strikes(2))
  expect lab.set_required(:lark, false)
  lab.tick()
  expect lab.ledger.accepted_count == 1

  expect lab.set_required(:lark, true)
  lab.set_policy(Policy { retries: 0 })
  lab.run_until(clock.midnight)
  expect lab.ledger.line == [1, 2] and lab.ledger.accepted_count == 2
  expect not lab.runs.any(run => run.is_false_alarm)
}

test "a clash is harmless once its other half is withdrawn" {
  var lab = Lab(day_of([]))
  lab.submit_clashing_pair()
  lab.run_until(clock.opening + 5)
  expect lab.withdraw(1) is not none
  lab.run_until(clock.midnight)
  expect lab.ledger.line == [2] and lab.ledger.accepted_count == 1
}

test "a lab with more work than a day holds closes at midnight, and decides nothing after it" {
  var lab = Lab(day_of([]), policy: Policy { batch_size: 6, retries: 2, lookahead: 1 })
  for _ in 0..40 { lab.submit_clashing_pair() }
  lab.run_until(clock.midnight + 60)
  expect lab.is_closed() and lab.now == clock.midnight
  expect lab.withdraw(80) is none and lab.change(80).fate == :waiting
  lab.submit(:sound)
  expect lab.changes.size == 80
}
