import ./changes { Defect }
import ./day { Scenario }
import ./helpers { day_of, lab_quarantining, lab_with_flaky, request_try_at, submit_at }

test "a day that's left alone comes out the same when it's replayed" {
  policy = Policy { batch_size: 5, retries: 1 }
  var lab = Lab(Day.of(:heatwave, 3), policy: policy)
  expect lab.set_required(:heron, false) and lab.set_duty(:dodo_2, :front_only)
  lab.run_until(clock.midnight)
  expect Script.as_set(lab).replay(policy) == Score.of(lab)
}

test "a replay includes the changes that were submitted by hand" {
  var lab = Lab(Day.of(:empty, 1))
  lab.run_until(600)
  lab.submit(:broken)
  lab.submit_clashing_pair()
  score = Script.as_set(lab).replay(Policy {})
  expect (score.accepted, score.rejected) == (1, 2)
}

test "changes come faster than the shelf can test them singly, and batches keep up better" {
  script = Script.as_set(Lab(Day.of(each(Scenario.ordinary, :crunch, :heatwave, :refactor), 1)))
  singly = script.replay(one_at_a_time(0))
  batched = script.replay(Policy {})
  expect singly.waiting > 0 and batched.waiting == 0
  expect batched.average_wait * 2 < singly.average_wait
}

test "a pair that's submitted during a replay doesn't clash with one from the first time" {
  var first = Lab(Day.of(:empty, 1))
  first.run_until(600)
  first.submit_clashing_pair()

  var again = Setup.of(first).open(first.day, Policy {})
  again.submit_clashing_pair()
  again.run_until(clock.midnight)
  expect again.ledger.line == [1, 3]
}

test "a replay waits for a change that was submitted by hand after 17:00" {
  var lab = Lab(Day.of(:ordinary, 1), policy: one_at_a_time(0))
  lab.run_until(23 * 60)
  lab.submit(:sound)

  var again = Setup.of(lab).open(lab.day, Policy {})
  again.run_until(clock.midnight)
  expect again.changes.size == 221 and again.now == 23 * 60 + 8
}

test "a withdrawal that closes the lab is replayed, unless the change has been settled by then" {
  var lab = Lab(Day.of(:empty, 1), policy: one_at_a_time(0))
  lab.run_until(clock.last_submission - 1)
  lab.submit(:sound)
  lab.submit(:sound)
  lab.run_until(clock.last_submission + 10)
  expect lab.withdraw(2) is not none and lab.is_closed()

  // In one batch, both are accepted at 17:07.
  script = Script.as_played(lab)
  expect script.replay(lab.policy) == Score.of(lab) and Score.of(lab).accepted == 1
  expect script.replay(Policy {}).accepted == 2
}

test "a new day keeps the limit and the duties, and starts with nobody in quarantine" {
  var lab = lab_quarantining([:lark_1])
  submit_at(edit lab, [0, 10])
  expect lab.quarantine.has(:lark_1)
  again = Setup.of(lab).open(lab.day, lab.policy)
  expect again.alarm_limit == 1 and not again.quarantine.has(:lark_1)
  expect again.effective_duty(:lark_1) == :any_batch and again.effective_duty(:lark_4) == :drawer
}

test "a replayed withdrawal takes the same submission, whatever its number is there" {
  var lab = lab_quarantining([:lark_1, :heron_1])
  submit_at(edit lab, [0, 10, 30])
  submit_at(edit lab, [40], defect: :broken)
  lab.tick()
  expect lab.withdraw(5) is not none
  lab.run_until(clock.midnight)
  script = Script.as_played(lab)
  expect script.replay(lab.policy) == Score.of(lab)
  singly = script.replay(one_at_a_time(1))
  expect (singly.average_wait, singly.wasted_runs, singly.rejected, singly.new_tries)
    == (10, 3, 0, 0)
}

test "a change that's submitted in the minute of a new try is behind it in the replay too" {
  var lab = lab_quarantining([:lark_1, :heron_1])
  lab.set_policy(one_at_a_time(0))
  submit_at(edit lab, [0, 10, 30])
  submit_at(edit lab, [38], defect: :broken)
  lab.run_until(clock.midnight)
  expect lab.change(1).next_try == 4 and lab.change(5).submission.at == lab.change(3).left_at
  expect Script.as_played(lab).replay(lab.policy) == Score.of(lab)
}

test "a replay doesn't try again what the owner withdrew, even if it had been rejected there" {
  var lab = lab_quarantining([:lark_1, :heron_1])
  lab.set_policy(Policy { retries: 1 })
  submit_at(edit lab, [0])
  lab.run_until(clock.opening + 7)
  expect lab.withdraw(1) is not none
  submit_at(edit lab, [10, 30])
  lab.run_until(clock.midnight)

  // With no retries, #1 is rejected at 09:06, and one of its witnesses is quarantined at 09:38.
  score = Script.as_played(lab).replay(Policy {})
  expect (score.accepted, score.rejected, score.new_tries) == (2, 1, 0)
  expect Script.as_set(lab).replay(Policy {}).new_tries == 1
}

test "a replay tries the same submission again, whatever its number is there" {
  var lab = lab_quarantining([:lark_1, :heron_1])
  submit_at(edit lab, [0, 10, 30])
  submit_at(edit lab, [40], defect: :broken)
  request_try_at(edit lab, 90, 5)
  lab.run_until(clock.midnight)
  script = Script.as_played(lab)
  expect script.replay(lab.policy) == Score.of(lab) and Score.of(lab).new_tries == 2
  singly = script.replay(one_at_a_time(1))
  expect (singly.average_wait, singly.wasted_runs, singly.new_tries) == (22, 2, 1)
  expect Script.as_set(lab).replay(lab.policy).new_tries == 1
}

test "a replay skips the owner's try if the submission is waiting there, or has been accepted" {
  var lab = lab_with_flaky([:lark_1, :heron_1])
  (defect, minute, accepted): (Defect, Int, Int) = each((:broken, 6, 0), (:sound, 30, 1))
  submit_at(edit lab, [0], defect: defect)
  request_try_at(edit lab, minute, 1)
  lab.run_until(clock.midnight)

  // With a retry, the broken one isn't rejected until 09:08, and the good one gets through.
  score = Script.as_played(lab).replay(one_at_a_time(1))
  expect (score.accepted, score.rejected, score.new_tries) == (accepted, 1 - accepted, 0)
}

test "a replay that has closed doesn't open again for the owner's try" {
  var lab = Lab(day_of([:broken]), policy: one_at_a_time(0))
  submit_at(edit lab, [479, 479])
  request_try_at(edit lab, 490, 1)
  lab.run_until(clock.midnight)

  // In one batch, both good ones are accepted at 17:07.
  script = Script.as_played(lab)
  expect script.replay(lab.policy).new_tries == 1 and script.replay(Policy {}).new_tries == 0
}

test "the owner's try keeps its place among what's submitted in the same minute, in the replay too" {
  var lab = Lab(day_of([:broken]), policy: one_at_a_time(0))
  (ahead, behind) = (each(0, 1), each(0, 2))
  submit_at(edit lab, List.filled(ahead, 10))
  request_try_at(edit lab, 10, 1)
  submit_at(edit lab, List.filled(behind, 10))
  lab.run_until(clock.midnight)
  expect lab.change(1).next_try == 2 + ahead
  expect Script.as_played(lab).replay(lab.policy) == Score.of(lab)
}
