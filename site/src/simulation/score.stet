// The figures that say how a day is going. A submission counts once in each.
import ./clock
import ./lab { Lab }
import ./records { Change }
import ./truth

pub data Score {
  submitted: Int,
  waiting: Int,
  accepted: Int,
  rejected: Int,
  innocents: Int,
  bugs_shipped: Int,
  new_tries: Int,
  // The waits are in minutes. They count changes that are still waiting, since a queue that had
  // stopped would otherwise look fast, and they leave out those whose first try was withdrawn.
  average_wait: Int,
  longest_wait: Int,
  runs: Int,
  wasted_runs: Int,
}

pub fn Score.of(lab: Lab) -> Score {
  counted = lab.counted_tries()
  waits = counted.filter(change => change.fate != :withdrawn).map(change => change.wait(lab.now))
  Score {
    submitted: counted.size,
    waiting: lab.ledger.waiting().size,
    accepted: lab.ledger.accepted_count,
    rejected: counted.count(change => change.fate is :rejected(_)),
    innocents: counted.count(change => is_innocent(change, lab)),
    bugs_shipped: counted.count(is_shipped_bug),
    new_tries: lab.changes.count(change => change.is_new_try()),
    average_wait: rounded_ratio(waits.sum(), waits.size),
    longest_wait: waits.max() else 0,
    runs: lab.runs.count(run => run.outcome != :running),
    wasted_runs: lab.runs.count(run => run.is_wasted()),
  }
}

pub fn Score.wasted_percent(self) -> Int { rounded_ratio(100 * @wasted_runs, @runs) }

// Whether the change was rejected though nothing was wrong with it.
pub fn is_innocent(change: Change, lab: Lab) -> Bool {
  change.fate is :rejected(index)
    and truth.is_top_faultless(lab.ledger.rejections[index].stack, lab.changes)
}

pub fn is_shipped_bug(change: Change) -> Bool {
  change.fate is :accepted(_) and change.submission.defect is :broken | :broken_on(_)
}

// How many changes were waiting at each minute, from the opening until now.
pub fn queue_lengths(lab: Lab) -> List<Int> {
  var lengths = List.filled(lab.now - clock.opening + 1, 0)
  for change in lab.counted_tries() {
    lengths[change.submission.at - clock.opening] += 1
    if change.left_at is some(left) { lengths[left - clock.opening] -= 1 }
  }

  for minute in 1..lengths.size { lengths[minute] += lengths[minute - 1] }
  lengths
}

fn rounded_ratio(total: Int, count: Int) -> Int {
  if count == 0 { 0 } else { (2 * total + count) / (2 * count) }
}
