import ./shelf { Shelf }

// A queue with nothing accepted, so that a stack's height is the number of its top change.
type Bench { ledger: Ledger, plan: Plan = Plan(), shelf: Shelf = Shelf(), policy: Policy }

fn bench_of(count: Int, policy: Policy) -> Bench {
  var ledger = Ledger()
  for _ in 0..count { _ = ledger.submit() }
  Bench { ledger, policy }
}

fn Bench.work(edit self, phone: Phone, busy_with: [Size] = []) -> Size? {
  jobs = busy_with.map(height => Job { height, model: phone.model })
  @plan.find_work(phone, jobs, @ledger, Phone.all.map(other => @shelf.duty(other)), @policy)
}

fn Bench.report(edit self, height: Size, phones: [Phone], is_pass: Bool) {
  for phone in phones {
    expect @ledger.record(evidence.Result { run: 0, phone, stack: @ledger.line[..height], is_pass })
  }
}

fn Bench.verdict(self) -> Verdict? { @plan.next_verdict(@ledger, @policy) }

test "batches are stacked up to the lookahead" {
  var bench = bench_of(20, Policy { batch_size: 3, lookahead: 2 })
  expect bench.work(:lark_1) == 3
  expect bench.work(:lark_2, busy_with: [3]) == 6
  expect bench.work(:lark_3, busy_with: [3, 6]) is none
  expect bench.work(:dodo_1) == 3
}

test "a short queue makes a short batch, and an empty one makes none" {
  var bench = bench_of(2, Policy { batch_size: 5 })
  expect bench.work(:lark_1) == 2
  expect bench.work(:lark_2, busy_with: [2]) is none
}

test "a phone that's kept for the front batch tests no other" {
  var bench = bench_of(8, Policy {})
  expect bench.shelf.set_duty(:lark_2, :front_only)
  expect bench.work(:lark_2) == 4
  expect bench.work(:lark_2, busy_with: [4]) is none
  expect bench.work(:lark_1, busy_with: [4]) == 8
  expect bench.work(:lark_2, busy_with: [4]) is none
}

test "a failure is retried on another phone, and the batch is split when it fails again" {
  var bench = bench_of(5, Policy { batch_size: 5, retries: 1 })
  expect bench.work(:lark_1) == 5
  bench.report(5, [:lark_1], false)
  expect bench.verdict() is none and bench.work(:lark_1) is none and bench.work(:lark_2) == 5
  bench.report(5, [:lark_2], false)
  expect bench.verdict() == :split_front
  bench.plan.split_front()
  expect bench.plan.batches.map(batch => (batch.first, batch.height)) == [(0, 2), (2, 5)]
}

test "nothing new is started on top of a failed batch" {
  var bench = bench_of(12, Policy {})
  expect bench.work(:lark_1) == 4 and bench.work(:lark_2, busy_with: [4]) == 8
  bench.report(8, [:lark_2], false)
  expect bench.work(:heron_1) == 4
  expect bench.work(:heron_2, busy_with: [4]) is none
}

test "a taller stack that passes overrules a failure under it" {
  var bench = bench_of(8, Policy {})
  expect bench.work(:lark_1) == 4 and bench.work(:lark_2, busy_with: [4]) == 8
  bench.report(4, [:dodo_1], false)
  bench.report(8, [:lark_2, :heron_2, :dodo_2], true)
  expect bench.verdict() == :accept(8)
}

test "a taller stack that passes saves a change that has failed alone on two phones" {
  var bench = bench_of(2, Policy { batch_size: 1 })
  expect bench.work(:lark_1) == 1 and bench.work(:lark_2, busy_with: [1]) == 2
  bench.report(1, [:lark_1, :dodo_1], false)
  expect bench.verdict() == :reject_front
  bench.report(2, [:lark_2, :heron_2, :dodo_2], true)
  expect bench.verdict() == :accept(2)
}

test "a rejection takes two more failures than there are retries" (retries: Retries) {
  var bench = bench_of(1, Policy { retries })
  expect bench.work(:lark_1) == 1
  for _ in 0..=retries { bench.report(1, [:lark_1], false) }
  expect bench.verdict() is none
  bench.report(1, [:heron_1], false)
  expect bench.verdict() == :reject_front
}

// As in ledger.tests, anything quadratic in this many results runs past the test's limit.
test "a minute's planning keeps up with a pile of failures, on any model and any batch" {
  var bench = bench_of(2, Policy { batch_size: 1 })
  expect bench.work(:lark_1) == 1 and bench.work(:lark_2, busy_with: [1]) == 2
  (height, witness) = (each(1, 2), each(Phone.lark_1, :dodo_3))
  bench.report(height, List.filled(150_000, witness), false)
  expect bench.verdict() is none
  expect bench.work(witness) == if height == 1 { none } else { 1 }
  expect bench.work(:heron_1) == 1
}
