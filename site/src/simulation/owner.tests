// Whole days with an owner who interferes, each followed by the auditor.
import random { Rng }
import ../rules/phones { Model, Phone }
import ../rules/plan { BatchSize, Lookahead, Policy, Retries }
import ../rules/quarantine { Limit }
import ../rules/shelf { Duty }
import ./audit { Audit, Step }
import ./changes { Defect }
import ./clock { Minute }
import ./day { Day, Percent, Scenario }
import ./helpers { day_of }
import ./lab { Lab }
import ./replay { Script }
import ./score { Score }
import ./setup { Setup }
import ./snags { Snag }

type Arrival = Int where clock.opening <= it <= clock.last_submission

// The model that the snag says the lab is short of.
fn short_model(snag: Snag) -> Model {
  match snag {
    :no_phone(model) => model
    :one_witness(_, phone) => phone.model
  }
}

// Checks what a snag says, and then leaves a copy of the lab alone for an hour to see that it's
// stuck. The witness goes on failing there, and every other phone is reliable.
fn expect_real(snag: Snag, take lab: Lab) {
  model = short_model(snag)
  working = model.phones().filter(phone => lab.effective_duty(phone) != :drawer)
  expect lab.ledger.required.has(model)
  match snag {
    :no_phone(_) => expect working.is_empty()
    :one_witness(change, phone) => expect working == [phone] and lab.ledger.waiting()[0] == change
  }

  // A release is offered just if it would put another phone of that model to work.
  for phone in Phone.all {
    var freed = copy lab
    is_cure = freed.release(phone) and freed.working(model).any(other => not working.has(other))
    expect snag.releases(lab).has(phone) == is_cure
  }

  (began, settled) = (lab.now, lab.ledger.acceptances.size)
  for phone in Phone.all {
    lab.set_flakiness(phone, if phone.model == model { 100 } else { 0 })
  }

  lab.run_until(began + 60)
  if snag is :one_witness(change, _) { expect lab.change(change).fate is not :rejected(_) }

  // A stack can still be accepted on a pass that it had before the snag.
  for made in lab.ledger.acceptances[settled..] {
    expect made.passes.any(pass => pass.phone.model == model and lab.runs[pass.run].end <= began)
  }
}

// Does what the page says: releases the phone that it offers, or else frees a port if there's none,
// and plugs in the phone that it offers.
fn apply_remedy(edit audit: Audit, snag: Snag) {
  if snag.releases(audit.lab).first() is some(phone) {
    audit.take_step(:release(phone))
    expect snags.find(audit.lab) != snag
    return
  }

  if snag.phone_to_plug_in(audit.lab) is none {
    held = audit.sick_bay.held.first_where(phone => phone.model == short_model(snag))
    audit.take_step(:release(held else panic("the others aren't in quarantine")))
  }

  offered = snag.phone_to_plug_in(audit.lab) else panic("a release left no phone to plug in")
  expect offered.model == short_model(snag) and audit.lab.shelf.duty(offered) == :drawer
  if audit.lab.shelf.ports_used() == shelf.ports {
    other =
      Phone.all.first_where(phone => phone.model != offered.model) else panic("there are others")
    audit.take_step(:set_duty(other, :drawer))
  }

  audit.take_step(:set_duty(offered, :any_batch))
  expect audit.lab.shelf.duty(offered) == :any_batch and snags.find(audit.lab) != snag
}

// Makes the phones reliable, and runs the lab until it closes. The owner now does nothing but apply
// each remedy, so a snag that isn't reported, or a remedy that doesn't work, stops the queue.
fn drain(edit audit: Audit) {
  for phone in Phone.all { audit.take_step(:set_flakiness(phone, 0)) }
  while not audit.lab.is_closed() {
    (front, since) = (audit.lab.ledger.waiting().first(), audit.lab.now)
    while not audit.lab.is_closed() and audit.lab.ledger.waiting().first() == front {
      if snags.find(audit.lab) is some(snag) {
        expect_real(snag, audit.lab)
        apply_remedy(edit audit, snag)
      }

      audit.tick()
    }

    // The slowest hunt is on a single Dodo, with five runs at each of five sizes of batch.
    expect front is none or audit.lab.now - since <= 5 * 5 * 8
  }

  audit.compare_figures()
}

test "whatever the owner does, the rules hold, and the queue moves once each snag's remedy is applied" (
  scenario: Scenario,
  number: u8,
  policy: Policy,
  limit: Limit?,
  arrival: Arrival,
  steps: List<Step>,
) {
  var audit = Audit(Day.of(scenario, number), policy: policy, limit: limit)
  audit.run_until(arrival)
  for step in steps {
    audit.take_step(step)
    audit.tick()
  }

  drain(edit audit)
}

fn draw_step(edit rng: Rng) -> Step {
  model = Model.all[rng.below(Model.all.size)]
  phone = Phone.all[rng.below(Phone.all.size)]
  match rng.below(16) {
    0 => :submit([Defect.sound, :broken, :broken_on(model), :clash(0)][rng.below(4)])
    1 => :withdraw(u8(rng.below(256)))
    2 => :set_policy(Policy {
      batch_size: BatchSize(rng.between(1, 12)),
      retries: Retries(rng.between(0, 3)),
      lookahead: Lookahead(rng.between(1, 4)),
    })
    3..=6 => :set_duty(phone, Duty.all[rng.below(Duty.all.size)])
    7 | 8 => :set_required(model, rng.below(3) > 0)
    9 => :set_alarm_limit(Limit.of([0, 1, 1, 1, 2, 5][rng.below(6)]))
    10..=12 => :release(phone)
    13 | 14 => :request_try(u8(rng.below(256)))
    else => :set_flakiness(phone, Percent([0, 0, 40, 100][rng.below(4)]))
  }
}

// Generated steps are mostly few and close together. This owner keeps at it all day.
fn meddle(scenario: Scenario, seed: Int) -> Audit {
  var audit = Audit(Day.of(scenario, seed)), rng = random.new(seed)
  while audit.lab.now < clock.last_submission {
    while rng.below(4) == 0 { audit.take_step(draw_step(edit rng)) }
    if snags.find(audit.lab) is some(snag) {
      expect_real(snag, audit.lab)
      if rng.below(4) == 0 { apply_remedy(edit audit, snag) }
    }

    audit.tick()
  }

  drain(edit audit)
  audit
}

test "the rules hold under an owner who meddles all day" (scenario: Scenario, seed: u16) {
  _ = meddle(scenario, seed)
}

test "the meddling owner's days reach every fate, in the late afternoon too" {
  scenario = each(Scenario.ordinary, :crunch, :heatwave, :refactor)
  late = meddle(scenario, 1).lab.changes.filter(change => (change.left_at else 0) > 15 * 60)
  expect late.any(change => change.fate is :accepted(_))
  expect late.any(change => change.fate is :rejected(_))
  expect late.any(change => change.fate == :withdrawn)
}

test "the meddling owner's days reach releases, stand-ins for stand-ins, and third tries" {
  labs = [9, 10, 11, 12].map(seed => meddle(:heatwave, seed).lab)
  expect labs.any(lab => lab.log.any(entry => entry.event is :released(_, some(_))))
  expect labs.any(
    lab => lab.log.any(
      later => later.event is :stood_in(_, replaced)
        and lab.log.any(entry => entry.event is :stood_in(phone, _) and phone == replaced)
    )
  )
  expect labs.any(
    lab => lab.changes.any(
      change => change.next_try is some(id) and lab.change(id).next_try is not none
    )
  )
}

test "the meddling owner's days reach tries that follow one of the owner's, from either source" {
  labs = [9, 10, 11, 12].map(seed => meddle(:heatwave, seed).lab)
  for is_requested in [true, false] {
    expect labs.any(
      lab => lab.changes.any(
        change => change.is_requested
          and change.next_try is some(id)
          and lab.change(id).is_requested == is_requested
      )
    )
  }
}

// The meddler seldom happens to withdraw a new try. This owner spends the morning on little else,
// and the figures are audited after each withdrawal.
fn withdraw_new_tries(seed: Int) -> Lab {
  var audit = Audit(Day.of(:heatwave, seed), limit: 1), rng = random.new(seed)
  for phone in [Phone.lark_1, :heron_1] { audit.take_step(:set_flakiness(phone, 100)) }
  while audit.lab.now < 12 * 60 {
    audit.run_until(audit.lab.now + rng.between(1, 10))
    if rng.below(8) == 0 { audit.take_step(:request_try(u8(rng.below(256)))) }
    lab = audit.lab
    found = lab.ledger.waiting().find_where(id => lab.changes.any(other => other.next_try == id))
    if found is some(place) and rng.below(3) == 0 {
      rejected = Score.of(lab).rejected
      audit.take_step(:withdraw(u8(place)))
      audit.compare_figures()
      expect Score.of(audit.lab).rejected == rejected + 1
    }
  }

  audit.lab
}

test "whichever new tries are withdrawn, their submissions count as rejected" (seed: u16) {
  _ = withdraw_new_tries(seed)
}

test "the withdrawn new tries come from either source" {
  labs = [1, 2, 3, 4].map(withdraw_new_tries)
  for is_requested in [true, false] {
    expect labs.any(
      lab => lab.changes.any(
        change => change.fate == :withdrawn and change.is_requested == is_requested
      )
    )
  }
}

test "on any shelf, each snag is real, and the remedies get a bad change rejected" {
  var audit = Audit(day_of([each(Defect.broken, :broken_on(:lark), :broken_on(:dodo)), :sound]))
  audit.take_step(:set_policy(Policy { batch_size: each(1, 2), retries: each(0, 3) }))
  counts = [each(0, 1, 4), each(0, 1, 4), each(0, 1)]
  for phone in Phone.all { audit.take_step(:set_duty(phone, :drawer)) }
  for model in Model.all {
    for phone in model.phones()[..counts[Int(model)]] {
      audit.take_step(:set_duty(phone, :front_only))
    }
  }

  drain(edit audit)
  expect audit.lab.ledger.removed == [1] and audit.lab.ledger.accepted_count == 1
}

// What the owner did while the day was open, and when. A withdrawal or a request for a new try
// names its submission, and so does a submission that came after such a request in the same minute.
type Deed = step(Step) | withdrawal(serial: Size) | request(serial: Size) | latecomer(serial: Size)

// Takes steps at random until the lab closes, through the evening too. It returns the deeds.
fn play_out(edit audit: Audit, seed: Int, may_set_policy: Bool) -> List<(Minute, Deed)> {
  var deeds = List<(Minute, Deed)>(), rng = random.new(seed)
  while not audit.lab.is_closed() {
    if rng.below(2) == 0 {
      audit.run_until(audit.lab.now + rng.between(1, 20))
      continue
    }

    step = draw_step(edit rng)
    if step is :set_policy(_) and not may_set_policy { continue }

    // The page has no button for this, and the phone might be in quarantine in a replay.
    if step is :release(phone) and not audit.sick_bay.held.has(phone) { continue }
    (removed_count, change_count) = (audit.lab.ledger.removed.size, audit.lab.changes.size)
    is_late = deeds.any(((at, deed)) => at == audit.lab.now and deed is :request(_))
    audit.take_step(step)
    for change in audit.lab.changes[change_count..] {
      if step is :request_try(_) {
        deeds.push((audit.lab.now, :request(change.serial)))
      } else if is_late {
        deeds.push((audit.lab.now, :latecomer(change.serial)))
      }
    }

    deeds.push(
      (
        audit.lab.now,
        match audit.lab.ledger.removed.get(removed_count) {
          some(id) => :withdrawal(audit.lab.change(id).serial)
          none => :step(step)
        },
      )
    )
  }

  deeds
}

test "if the policy never changed, the report's replay under it has exactly the day's figures" (
  scenario: Scenario,
  seed: u16,
  policy: Policy,
  limit: Limit?,
  after_closing: List<Step>,
) {
  var audit = Audit(Day.of(scenario, seed), policy: policy, limit: limit)
  _ = play_out(edit audit, seed, false)
  for step in after_closing { audit.take_step(step) }
  expect Script.as_played(audit.lab).replay(policy) == Score.of(audit.lab)
}

test "the report's replay is the day that the same deeds would have made under another policy" (
  scenario: Scenario,
  seed: u16,
  policy: Policy,
  limit: Limit?,
  after_closing: List<Step>,
) {
  day = Day.of(scenario, seed)
  var audit = Audit(day, limit: limit)
  deeds = play_out(edit audit, seed, true)
  lookahead = audit.lab.policy.lookahead
  for step in after_closing { audit.take_step(step) }

  full_day = Day { ..day, submissions: audit.lab.day.submissions }
  var twin = Lab(full_day, policy: policy, setup: Setup { alarm_limit: limit })
  for (_, deed) in deeds {
    if deed is :latecomer(serial) { twin.defer_submission(serial) }
  }

  while not twin.is_closed() {
    for (_, deed) in deeds.filter(((at, _)) => at == twin.now) {
      match deed {
        :withdrawal(serial) => match twin.ledger.waiting()
            .first_where(id => twin.change(id).serial == serial) {
          some(id) => _ = twin.withdraw(id)
          none => twin.withdraw_submission(serial)
        }
        :request(serial) => {
          tries = twin.changes.filter(change => change.serial == serial)
          if tries.all(change => change.fate is :rejected(_)) and not twin.is_closed() {
            expect twin.request_try(tries[tries.size - 1].id) is not none
          }
        }
        :latecomer(serial) => twin.repeat_submission(serial)
        :step(:set_duty(phone, duty)) => _ = twin.set_duty(phone, duty)
        :step(:set_required(model, is_required)) => _ = twin.set_required(model, is_required)
        :step(:set_flakiness(phone, percent)) => twin.set_flakiness(phone, percent)
        :step(:set_alarm_limit(chosen)) => twin.set_alarm_limit(chosen)
        :step(:release(phone)) => _ = twin.release(phone)
        :step(_) => {}
      }
    }

    twin.tick()
  }

  script = Script.as_played(audit.lab)
  expect script.replay(policy) == Score.of(twin) and script.lookahead == lookahead
}
