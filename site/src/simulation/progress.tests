import ../rules/plan { Policy }
import ./clock
import ./helpers { day_of }

fn stages_after(minutes: Int, retries: plan.Retries) -> List<Stage> {
  day = day_of([:sound, :sound, :broken_on(:lark), :sound, :sound, :sound])
  var lab = Lab(day, policy: Policy { batch_size: 2, retries })
  lab.run_until(clock.opening + minutes)
  of_batches(lab).map(row => row.stage)
}

test stages_after {
  1, 0  => [:testing, :hoping, :hoping]
  4, 0  => [:testing, :failed, :on_hold]
  4, 1  => [:testing, :retrying, :retrying]
  8, 0  => [:halved, :failed, :on_hold]
  12, 0 => [:on_trial, :on_hold, :on_hold]
}

test "a batch assumes only the changes under it that are still waiting" {
  var lab = Lab(day_of([:sound, :sound, :broken, :sound]))
  lab.run_until(clock.opening + 12)
  expect of_batches(lab).map(row => (row.assumed, row.changes)) == [(0, [3]), (1, [4])]
}

test "the last changes to be settled are in the order that they left" {
  var lab = Lab(day_of([:sound, :sound, :sound, :sound]))
  expect lab.withdraw(4) is not none
  lab.run_until(clock.midnight)
  expect last_settled(lab, 9) == [4, 1, 2, 3] and last_settled(lab, 2) == [2, 3]
}
