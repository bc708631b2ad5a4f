import ./phones { Phone }

fn ledger_of(count: Int) -> Ledger {
  var ledger = Ledger()
  for _ in 0..count { _ = ledger.submit() }
  ledger
}

fn report(edit ledger: Ledger, stack: Stack, phones: [Phone], is_pass: Bool) {
  for phone in phones {
    expect ledger.record(Result { run: 0, phone, stack, is_pass })
  }
}

test "a stack is accepted once every required model has passed it" {
  var ledger = ledger_of(3)
  report(edit ledger, [1, 2], [:lark_1, :lark_2, :heron_1], true)
  report(edit ledger, [1, 2], [:dodo_1], false)
  expect not ledger.accept(2)
  report(edit ledger, [1, 2], [:dodo_2], true)
  expect ledger.accept(2)
  expect ledger.waiting() == [3] and ledger.results.is_empty()
}

test "passes of different stacks don't add up" {
  var ledger = ledger_of(3)
  report(edit ledger, [1, 2], [:lark_1, :heron_1], true)
  report(edit ledger, [1, 2, 3], [:dodo_1], true)
  expect not ledger.accept(1) and not ledger.accept(2) and not ledger.accept(3)
}

test "a result for a stack that isn't in the queue is ignored" {
  stack: Stack = each([], [2], [2, 1], [1, 2, 3])
  var ledger = ledger_of(2)
  expect not ledger.record(Result { run: 0, phone: :lark_1, stack, is_pass: true })
}

test "a model can be dropped, but one is always required" {
  var ledger = ledger_of(1)
  expect ledger.set_required(:lark, false) and ledger.set_required(:dodo, false)
  expect not ledger.set_required(:heron, false)
  report(edit ledger, [1], [:heron_3], true)
  expect ledger.accept(1)
}

test "a stack needs the models that are required when it's accepted, and its acceptance names them" {
  var ledger = ledger_of(2)
  expect ledger.set_required(:dodo, false)
  for stack in [[1], [1, 2]] { report(edit ledger, stack, [:lark_1, :heron_1], true) }
  expect ledger.accept(1)
  expect ledger.set_required(:dodo, true) and not ledger.accept(2)
  report(edit ledger, [1, 2], [:dodo_1], true)
  expect ledger.accept(2)
  expect ledger.acceptances.map(made => made.required) == [[:lark, :heron], [:lark, :heron, :dodo]]
}

test "one phone can't reject a change, however often it fails" {
  var ledger = ledger_of(2)
  report(edit ledger, [1], [:lark_1, :lark_1, :lark_1], false)
  expect not ledger.reject_front()
  report(edit ledger, [1], [:lark_2], false)
  expect ledger.reject_front()
  expect ledger.line == [2] and ledger.removed == [1]
}

test "a failure is no evidence once its model has passed, or is no longer required" {
  var ledger = ledger_of(1)
  report(edit ledger, [1], [:lark_1, :heron_1, :dodo_1], false)
  report(edit ledger, [1], [:lark_2], true)
  expect ledger.set_required(:dodo, false)
  expect not ledger.reject_front()
}

test "forgetting a phone's failures leaves its passes, and other phones' failures" {
  var ledger = ledger_of(2)
  report(edit ledger, [1], [:lark_1, :heron_1], false)
  report(edit ledger, [1, 2], [:lark_1], true)
  ledger.forget_failures(:lark_1)
  expect not ledger.reject_front() and ledger.has_passed(2, :lark)
  expect ledger.strikes(1).map(strike => strike.phone) == [:heron_1]
}

test "a batch's failures don't convict its first change" {
  var ledger = ledger_of(2)
  report(edit ledger, [1, 2], [:lark_1, :heron_1], false)
  expect not ledger.reject_front()
}

test "withdrawing a change voids the results that included it, and no others" {
  var ledger = ledger_of(3)
  for stack in [[1], [1, 2], [1, 2, 3]] { report(edit ledger, stack, [:lark_1], true) }
  expect ledger.withdraw(2)
  expect ledger.results.map(kept => kept.stack) == [[1]]
  expect not ledger.withdraw(2)
}

test "a result that comes in late doesn't count for the stack that took its place" {
  var ledger = ledger_of(3)
  expect ledger.withdraw(2)
  expect not ledger.record(Result { run: 0, phone: :lark_1, stack: [1, 2], is_pass: true })
}

test "an accepted change can't be withdrawn" {
  var ledger = ledger_of(1)
  report(edit ledger, [1], [:lark_1, :heron_1, :dodo_1], true)
  expect ledger.accept(1) and not ledger.withdraw(1)
}

// A lone witness piles up failures all day, and they're counted many times a minute. With this
// many, counting them in quadratic time runs past the test's limit.
test "one phone's pile of failures is counted quickly" {
  var ledger = ledger_of(1)
  report(edit ledger, [1], List.filled(200_000, Phone.lark_1), false)
  expect ledger.strikes(1).size == 200_000
}
