// Whole days with an owner who interferes, each followed by the auditor.
import random { Rng }
import ../rules/phones { Model, Phone }
import ../rules/plan { BatchSize, Lookahead, Policy, Retries }
import ../rules/shelf { Duty }
import ./audit { Audit, Step }
import ./changes { Defect }
import ./clock
import ./day { Day, Percent, Scenario }
import ./snags

type Arrival = Int where clock.opening <= it <= clock.last_submission

// Makes the phones reliable, and runs the lab until it closes or reports a snag.
fn drain(edit audit: Audit) {
  for phone in Phone.all { audit.take_step(:set_flakiness(phone, 0)) }
  while not audit.lab.is_closed() and snags.find(audit.lab) is none {
    (front, since) = (audit.lab.ledger.waiting().first(), audit.lab.now)
    while not audit.lab.is_closed()
        and snags.find(audit.lab) is none
        and audit.lab.ledger.waiting().first() == front {
      audit.tick()
    }

    // The slowest hunt is on a single Dodo, with five runs at each of five sizes of batch.
    expect front is none or audit.lab.now - since <= 5 * 5 * 8
  }
}

test "whatever the owner does, the rules hold, and the queue moves unless there's a snag" (
  scenario: Scenario,
  number: u8,
  policy: Policy,
  arrival: Arrival,
  steps: List<Step>,
) {
  var audit = Audit(Day.of(scenario, number), policy: policy)
  audit.run_until(arrival)
  for step in steps {
    audit.take_step(step)
    audit.tick()
  }

  drain(edit audit)
}

fn draw_step(edit rng: Rng) -> Step {
  model = Model.all[rng.below(Model.all.size)]
  phone = Phone.all[rng.below(Phone.all.size)]
  match rng.below(10) {
    0 => :submit([Defect.sound, :broken, :broken_on(model), :clash(0)][rng.below(4)])
    1 => :withdraw(u8(rng.below(256)))
    2 => :set_policy(Policy {
      batch_size: BatchSize(rng.between(1, 12)),
      retries: Retries(rng.between(0, 3)),
      lookahead: Lookahead(rng.between(1, 4)),
    })
    3..=6 => :assign(phone, Duty.all[rng.below(Duty.all.size)])
    7 | 8 => :set_required(model, rng.below(3) > 0)
    else => :set_flakiness(phone, Percent([0, 0, 40, 100][rng.below(4)]))
  }
}

// Generated steps are mostly few and close together. This owner keeps at it all day.
fn meddle(scenario: Scenario, seed: Int) -> Audit {
  var audit = Audit(Day.of(scenario, seed)), rng = random.new(seed)
  while audit.lab.now < clock.last_submission {
    while rng.below(4) == 0 { audit.take_step(draw_step(edit rng)) }
    audit.tick()
  }

  drain(edit audit)
  audit
}

test "the rules hold under an owner who meddles all day" (scenario: Scenario, seed: u16) {
  _ = meddle(scenario, seed)
}

test "the meddling owner's days reach every fate, in the late afternoon too" {
  scenario = each(Scenario.ordinary, :crunch, :heatwave, :refactor)
  late = meddle(scenario, 1).lab.changes.filter(change => (change.left_at else 0) > 15 * 60)
  expect late.any(change => change.fate is :accepted(_))
  expect late.any(change => change.fate is :rejected(_))
  expect late.any(change => change.fate == :withdrawn)
}
