import ./snags
import ./helpers { day_of, played }

fn story(lab: Lab) -> List<(Int, Event)> {
  lab.log.map(entry => (entry.at - clock.opening, entry.event))
}

test "three stacked batches are accepted together when the slowest model has passed them" {
  lab = played(day_of([Defect.sound; 6]), Policy { batch_size: 2 })
  expect story(lab) == [(8, :accepted([1, 2, 3, 4, 5, 6]))]
  expect lab.runs.size == 9 and not lab.runs.any(run => run.is_wasted())
}

test "a failed batch is halved until the culprit stands alone" {
  lab = played(day_of([:sound, :sound, :broken, :sound]), Policy { batch_size: 4 })

  // The Lark fails all four at 4 minutes, and the lower half passes by 12. Then #3 fails alone on
  // a Lark at 16 and on a Heron at 18, and #4 is tested afresh.
  expect story(lab) == [
    (4, :split([1, 2, 3, 4])),
    (12, :accepted([1, 2])),
    (12, :split([3, 4])),
    (18, :rejected(3, 5)),
    (26, :accepted([4])),
  ]
}

test "a pass on top of a change that's then rejected is thrown away" {
  lab = played(day_of([:broken_on(:dodo), :sound]), Policy { batch_size: 1 })
  hopeful = lab.runs.filter(run => run.changes == [1, 2] and run.outcome == :passed)
  expect hopeful.size == 2 and hopeful.all(run => run.voided_by == 1 and run.is_wasted())
  expect lab.ledger.acceptances[0].passes.all(pass => pass.stack == [2])
}

test "of two changes that clash, the later is rejected, whether or not they share a batch" {
  lab = played(day_of([:clash(0), :sound, :clash(0)]), Policy { batch_size: each(1, 2, 3) })
  expect lab.ledger.line == [1, 2] and lab.ledger.removed == [3]
  expect not truth.is_innocent(lab.ledger.rejections[0].stack, lab.changes)
}

test "one phone that fails everything gets nobody rejected" {
  var day = day_of([Defect.sound; 30])
  day.flakiness[Int(Phone.lark_1)] = 100
  lab = played(day, Policy { batch_size: each(1, 4), retries: each(0, 1) })
  expect lab.ledger.accepted_count == 30
  expect lab.runs.all(run => run.is_false_alarm == (run.outcome == :failed))
}

test "two flaky phones can frame an innocent change, unless there's a retry" {
  var day = day_of([:sound])
  day.flakiness[Int(Phone.lark_1)] = 100
  day.flakiness[Int(Phone.lark_2)] = 100
  expect played(day, Policy { retries: 0 }).ledger.removed == [1]
  expect played(day, Policy { retries: 1 }).ledger.removed == []
}

// The plain way to run a lab: take the changes one at a time, and keep each that works.
fn sift(defects: [Defect]) -> List<ChangeId> {
  var kept = List<ChangeId>()
  for place, defect in defects {
    is_clashing = defect is :clash(_) and kept.any(id => defects[id - 1] == defect)
    if defect is :sound | :clash(_) and not is_clashing { kept.push(place + 1) }
  }

  kept
}

test "on reliable phones, any policy keeps the same changes as testing them singly" (
  scenario: day.Scenario,
  number: u8,
  policy: Policy,
) {
  drawn = Day.of(scenario, number).submissions
  defects = drawn[..min(drawn.size, 60)].map(submission => submission.defect)
  lab = played(day_of(defects), policy)
  expect lab.ledger.waiting().is_empty()
  expect lab.ledger.line == sift(defects)
}

test "withdrawing a change stops the runs that include it, and leaves the batch under it alone" {
  var lab = Lab(day_of([Defect.sound; 4]), policy: Policy { batch_size: 2 })
  lab.run_until(clock.opening + 5)
  expect lab.withdraw(3) == 3
  expect lab.active.map(busy => busy.stack) == [[1, 2], [1, 2]]
  expect lab.plan.batches.map(batch => batch.height) == [2]
  expect lab.withdraw(3) is none and lab.withdraw(99) is none

  lab.run_until(clock.midnight)
  expect story(lab) == [(5, :withdrawn(3, 3)), (8, :accepted([1, 2])), (13, :accepted([4]))]
}

test "a run that's unplugged is started again on another phone" {
  var lab = Lab(day_of([:sound]))
  lab.run_until(clock.opening + 7)
  expect lab.assign(:dodo_1, :drawer)
  lab.run_until(clock.midnight)
  expect lab.change(1).left_at == clock.opening + 15
  expect lab.runs.filter(run => run.is_wasted()).map(run => run.phone) == [:dodo_1]
}

test "dropping a model frees its phones at once" {
  var lab = Lab(day_of([:sound]))
  lab.tick()
  expect lab.set_required(:dodo, false)
  expect lab.active.map(busy => busy.phone) == [:lark_1, :heron_1]
}

test "a bug that gets through on a dropped model isn't blamed on later changes" {
  var lab = Lab(day_of([:broken_on(:dodo)]))
  expect lab.set_required(:dodo, false)
  lab.run_until(clock.opening + 10)
  expect lab.set_required(:dodo, true)
  lab.submit(:sound)
  lab.run_until(clock.midnight)
  expect lab.ledger.line == [1, 2] and lab.ledger.accepted_count == 2
}

test "a clash is harmless once its other half is withdrawn" {
  var lab = Lab(day_of([]))
  lab.submit_clashing_pair()
  lab.run_until(clock.opening + 5)
  expect lab.withdraw(1) is not none
  lab.run_until(clock.midnight)
  expect lab.ledger.line == [2] and lab.ledger.accepted_count == 1
}

// These are the things that an owner can do, in any order.
type Step =
  | wait(minutes: u8)
  | submit(Defect)
  | submit_pair
  | withdraw(place: u8)
  | set_policy(Policy)
  | assign(Phone, Duty)
  | set_required(Model, Bool)
  | set_flakiness(Phone, Percent)

fn take_step(edit lab: Lab, step: Step) {
  match step {
    :wait(minutes) => for _ in 0..Int(minutes) % 30 { tick_and_audit(edit lab) }
    :submit(:clash(_)) | :submit_pair => lab.submit_clashing_pair()
    :submit(defect) => lab.submit(defect)
    :withdraw(place) => if lab.ledger.waiting().get(Int(place) % 8) is some(id) {
      _ = lab.withdraw(id)
    }
    :set_policy(policy) => lab.set_policy(policy)
    :assign(phone, duty) => _ = lab.assign(phone, duty)
    :set_required(model, is_required) => _ = lab.set_required(model, is_required)
    :set_flakiness(phone, percent) => lab.set_flakiness(phone, percent)
  }
}

fn stack_of(run: Run, lab: Lab) -> Stack { lab.ledger.line[..run.base] + run.changes }

// Checks the brief's three rules against the record of runs, and not against the ledger's evidence.
fn tick_and_audit(edit lab: Lab) {
  seen = lab.log.size
  lab.tick()
  for entry in lab.log[seen..] {
    match entry.event {
      :accepted(ids) => {
        top = lab.ledger.line.find(ids[ids.size - 1]) else panic("an accepted change has gone")
        runs = lab.runs.filter(run => stack_of(run, lab) == lab.ledger.line[..top + 1])
        for model in lab.ledger.required {
          expect runs.any(run => run.outcome == :passed and run.phone.model == model)
        }
      }
      :rejected(id, _) => {
        failures = lab.runs.filter(run => run.outcome == :failed and run.changes.last() == id)
        expect Set.of(failures.map(run => run.phone)).size >= 2
      }
      else => continue
    }
  }

  for run in lab.runs {
    has_removed = run.changes.any(id => lab.change(id).fate is :rejected(_) | :withdrawn)
    if has_removed { expect run.voided_by is not none or run.outcome == :stopped }
    if has_removed {
      expect run.outcome != :running and lab.ledger.results.all(kept => kept.run != run.id)
    }

    if not has_removed { expect run.voided_by is none }
  }
}

test "whatever the owner does, the rules hold, and the queue moves unless there's a snag" (
  number: u8,
  steps: List<Step>,
) {
  drawn = Day.of(:heatwave, number)
  var lab = Lab(Day { ..drawn, submissions: drawn.submissions[..20] })
  for step in steps {
    take_step(edit lab, step)
    tick_and_audit(edit lab)
  }

  for phone in Phone.all { lab.set_flakiness(phone, 0) }
  while not lab.is_closed() and snags.find(lab) is none {
    (front, since) = (lab.ledger.waiting().first(), lab.now)
    while not lab.is_closed()
        and snags.find(lab) is none
        and lab.ledger.waiting().first() == front {
      lab.tick()
    }

    // The slowest hunt is on a single Dodo, with five runs at each of five sizes of batch.
    expect front is none or lab.now - since <= 5 * 5 * 8
  }

  expect lab.ledger.waiting()
    == lab.changes.filter(change => change.fate == :waiting).map(change => change.id)
}

test "a lab with more work than a day holds closes at midnight, and decides nothing after it" {
  var lab = Lab(day_of([]), policy: Policy { batch_size: 6, retries: 2, lookahead: 1 })
  for _ in 0..40 { lab.submit_clashing_pair() }
  lab.run_until(clock.midnight + 60)
  expect lab.is_closed() and lab.now == clock.midnight
  expect lab.withdraw(80) is none and lab.change(80).fate == :waiting
  lab.submit(:sound)
  expect lab.changes.size == 80
}
