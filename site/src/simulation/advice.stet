// Which policies are tried for "What if?" and "In hindsight", and which of them is the best.
import ../rules/plan { Policy }
import ./score { Score }

pub data Trial { key policy: Policy, score: Score }

pub const trial_batch_sizes: List<plan.BatchSize> = [1, 2, 3, 4, 6, 8, 12]
pub const trial_retries: List<plan.Retries> = [0, 1, 2, 3]

pub fn trial_policies(lookahead: plan.Lookahead) -> List<Policy> {
  trial_retries.flat_map(retries => trial_batch_sizes.map(batch_size => Policy {
    batch_size,
    retries,
    lookahead,
  }))
}

// What makes a policy the best, with what matters most first.
pub table Aim | words: Str {
  finishing   | "fewest unfinished"
  fairness    | "fewest innocents"
  safety      | "fewest bugs that got through"
  speed       | "shortest wait"
  thrift      | "least waste"
}

fn Aim.shortfall(self, score: Score) -> Int {
  match self {
    :finishing => score.waiting
    :fairness => score.innocents
    :safety => score.bugs_shipped
    :speed => score.average_wait
    :thrift => score.wasted_runs
  }
}

// The owner's order, written apart from the table so that a slip there can't change both.
spec fn rank(score: Score) -> (Int, Int, Int, Int, Int) {
  (score.waiting, score.innocents, score.bugs_shipped, score.average_wait, score.wasted_runs)
}

// Of trials that tie, the first is the best.
pub fn best(trials: [Trial]) -> Trial? {
  claim (result is none) == trials.is_empty()
  claim if result is some(chosen) {
    trials.has(chosen) and every other in trials { rank(chosen.score) <= rank(other.score) }
  }

  trials.min_by(trial => Aim.all.map(aim => aim.shortfall(trial.score)))
}
