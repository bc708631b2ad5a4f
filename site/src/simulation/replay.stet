// Plays a whole day again under one fixed policy, to show what would have happened.
import ../rules/plan { Policy }
import ./clock
import ./day { Day }
import ./lab { Lab }
import ./records { Move }
import ./score { Score }
import ./setup { Setup }

// A day to replay under other policies. Its trials all have `lookahead` batches at once.
pub data Script { day: Day, setup: Setup, moves: List<Move> = [], lookahead: plan.Lookahead }

// The day with the settings as they are now, which is what "What if?" replays.
pub fn Script.as_set(lab: Lab) -> Script {
  Script { day: lab.day, setup: Setup.of(lab), lookahead: lab.policy.lookahead }
}

// The day as the owner played it, which is what the closing report replays.
pub fn Script.as_played(lab: Lab) -> Script {
  Script {
    day: Day { ..lab.day, flakiness: lab.opening_flakiness },
    setup: lab.opening_setup,
    moves: lab.moves,
    lookahead: lab.last_played_policy.lookahead,
  }
}

pub fn Script.replay(self, policy: Policy) -> Score {
  var lab = @setup.open(@day, policy)

  // The day already has what was submitted by hand. Each waits for its move, or it would get ahead
  // of a try that the owner had asked for earlier in the same minute.
  for move in @moves {
    if move.choice is :submit(serial) { lab.defer_submission(serial) }
  }

  for move in @moves {
    lab.run_until(move.at)
    match move.choice {
      // The policy is the one thing that differs.
      :set(:policy(_)) => {}
      :set(:duty(phone, duty)) => _ = lab.set_duty(phone, duty)
      :set(:required(model, is_required)) => _ = lab.set_required(model, is_required)
      :set(:alarm_limit(limit)) => lab.set_alarm_limit(limit)
      :set_flakiness(phone, percent) => lab.set_flakiness(phone, percent)
      :submit(serial) => lab.repeat_submission(serial)
      :withdraw(serial) => lab.withdraw_submission(serial)
      // The lab refuses this if it has closed, or if the submission doesn't stand rejected here.
      :request_try(serial) => if lab.latest_try(serial) is some(id) { _ = lab.request_try(id) }
      // The lab refuses this if the phone isn't in quarantine here.
      :release(phone) => _ = lab.release(phone)
    }
  }

  lab.run_until(clock.midnight)
  Score.of(lab)
}

// No batches and no hoping: each change is tested alone, once the one before it is settled.
pub fn one_at_a_time(retries: plan.Retries) -> Policy {
  Policy { batch_size: 1, retries, lookahead: 1 }
}

pub data Trial { key policy: Policy, score: Score }

pub const trial_batch_sizes: List<plan.BatchSize> = [1, 2, 3, 4, 6, 8, 12]
pub const trial_retries: List<plan.Retries> = [0, 1, 2, 3]

pub fn trial_policies(lookahead: plan.Lookahead) -> List<Policy> {
  trial_retries.flat_map(retries => trial_batch_sizes.map(batch_size => Policy {
    batch_size,
    retries,
    lookahead,
  }))
}

// What makes a policy the best, with what matters most first.
pub table Aim | words: Str {
  finishing   | "fewest unfinished"
  fairness    | "fewest innocents"
  safety      | "fewest bugs that got through"
  speed       | "shortest wait"
  thrift      | "least waste"
}

fn Aim.shortfall(self, score: Score) -> Int {
  match self {
    :finishing => score.waiting
    :fairness => score.innocents
    :safety => score.bugs_shipped
    :speed => score.average_wait
    :thrift => score.wasted_runs
  }
}

// The owner's order, written apart from the table so that a slip there can't change both.
spec fn rank(score: Score) -> (Int, Int, Int, Int, Int) {
  (score.waiting, score.innocents, score.bugs_shipped, score.average_wait, score.wasted_runs)
}

// Of trials that tie, the first is the best.
pub fn best(trials: [Trial]) -> Trial? {
  claim (result is none) == trials.is_empty()
  claim if result is some(chosen) {
    trials.has(chosen) and every other in trials { rank(chosen.score) <= rank(other.score) }
  }

  // No advice lets through a bug that another policy catches at no cost in unfinished or innocents.
  claim if result is some(chosen) {
    every other in trials {
      other.score.bugs_shipped >= chosen.score.bugs_shipped
        or other.score.waiting > chosen.score.waiting
        or other.score.innocents > chosen.score.innocents
    }
  }

  trials.min_by(trial => Aim.all.map(aim => aim.shortfall(trial.score)))
}
