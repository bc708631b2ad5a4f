// Plays a whole day again under one fixed policy, to show what would have happened.
import ../rules/plan { Policy }
import ./clock
import ./day { Day }
import ./lab { Lab }
import ./records { Move }
import ./score { Score }
import ./setup { Setup }

// A day to replay under other policies. Its trials all have `lookahead` batches at once.
pub data Script { day: Day, setup: Setup, moves: List<Move> = [], lookahead: plan.Lookahead }

// The day with the settings as they are now, which is what "What if?" replays.
pub fn Script.as_set(lab: Lab) -> Script {
  Script { day: lab.day, setup: Setup.of(lab), lookahead: lab.policy.lookahead }
}

// The day as the owner played it, which is what the closing report replays.
pub fn Script.as_played(lab: Lab) -> Script {
  Script {
    day: Day { ..lab.day, flakiness: lab.opening_flakiness },
    setup: lab.opening_setup,
    moves: lab.moves,
    lookahead: lab.last_played_policy.lookahead,
  }
}

pub fn Script.replay(self, policy: Policy) -> Score {
  var lab = @setup.open(@day, policy)

  // The day already has what was submitted by hand. Each waits for its move, or it would get ahead
  // of a try that the owner had asked for earlier in the same minute.
  for move in @moves {
    if move.choice is :submit(serial) { lab.defer_submission(serial) }
  }

  for move in @moves {
    lab.run_until(move.at)
    match move.choice {
      // The policy is the one thing that differs.
      :set(:policy(_)) => {}
      :set(:duty(phone, duty)) => _ = lab.set_duty(phone, duty)
      :set(:required(model, is_required)) => _ = lab.set_required(model, is_required)
      :set(:alarm_limit(limit)) => lab.set_alarm_limit(limit)
      :set_flakiness(phone, percent) => lab.set_flakiness(phone, percent)
      :submit(serial) => lab.repeat_submission(serial)
      :withdraw(serial) => lab.withdraw_submission(serial)
      // The lab refuses this if it has closed, or if the submission doesn't stand rejected here.
      :request_try(serial) => if lab.latest_try(serial) is some(id) { _ = lab.request_try(id) }
      // The lab refuses this if the phone isn't in quarantine here.
      :release(phone) => _ = lab.release(phone)
    }
  }

  lab.run_until(clock.midnight)
  Score.of(lab)
}

// No batches and no hoping: each change is tested alone, once the one before it is settled.
pub fn one_at_a_time(retries: plan.Retries) -> Policy {
  Policy { batch_size: 1, retries, lookahead: 1 }
}
