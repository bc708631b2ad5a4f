// The figures that say how a day is going. A submission counts once in each.
import ./clock
import ./lab { Lab }
import ./records { Change }
import ./truth

pub data Score {
  waiting: Int,
  accepted: Int,
  rejected: Int,
  innocents: Int,
  bugs_shipped: Int,
  new_tries: Int,
  // The waits are in minutes. They count changes that are still waiting, since a queue that had
  // stopped would otherwise look fast, and they leave out those whose first try was withdrawn.
  average_wait: Int,
  longest_wait: Int,
  runs: Int,
  wasted_runs: Int,
}

pub fn Score.of(lab: Lab) -> Score {
  counted = counted_tries(lab)
  waits = counted.filter(change => change.fate != :withdrawn).map(change => change.wait(lab.now))
  Score {
    waiting: lab.ledger.waiting().size,
    accepted: lab.ledger.accepted_count,
    rejected: counted.count(change => change.fate is :rejected(_)),
    innocents: counted.count(change => is_wronged(change, lab)),
    bugs_shipped: counted.count(is_shipped_bug),
    new_tries: lab.changes.size - counted.size,
    average_wait: rounded_ratio(waits.sum(), waits.size),
    longest_wait: waits.max() else 0,
    runs: lab.runs.count(run => run.outcome != :running),
    wasted_runs: lab.runs.count(run => run.is_wasted()),
  }
}

// The one try by which each submission counts.
pub fn counted_tries(lab: Lab) -> List<Change> {
  // A submission that's been rejected stays in the figures, whatever is withdrawn.
  claim every change in lab.changes {
    change.fate is not :rejected(_) or any counted in result {
      counted.serial == change.serial and counted.fate != :withdrawn
    }
  }

  // The try before a withdrawn one counts in its place.
  claim every change in lab.changes {
    if change.next_try is some(id) and lab.change(id).fate == :withdrawn {
      result.has(change) and not result.has(lab.change(id))
    }
  }

  prove every place in 0..lab.changes.size {
    lab.changes[place].fate is not :rejected(_) or stays_counted(place, lab)
  } by {
    follow_tries(place, lab)
  }

  lab.changes.filter(change => is_counted(change, lab))
}

// A submission counts by its latest try, unless that's a new try that was withdrawn.
fn is_counted(change: Change, lab: Lab) -> Bool {
  if change.next_try is some(id) { return lab.change(id).fate == :withdrawn }
  change.fate != :withdrawn or not lab.changes.any(earlier => earlier.next_try == change.id)
}

spec fn stays_counted(place: Int, lab: Lab) -> Bool {
  any other in lab.changes {
    other.serial == lab.changes[place].serial
      and other.fate != :withdrawn
      and is_counted(other, lab)
  }
}

proof fn follow_tries(place: Int, lab: Lab) {
  require 0 <= place < lab.changes.size
  decreases lab.changes.size - place
  claim lab.changes[place].fate == :withdrawn or stays_counted(place, lab)

  if lab.changes[place].next_try is some(id) { follow_tries(id - 1, lab) }
}

pub fn Score.wasted_percent(self) -> Int { rounded_ratio(100 * @wasted_runs, @runs) }

// Whether the change was rejected though nothing was wrong with it.
pub fn is_wronged(change: Change, lab: Lab) -> Bool {
  change.fate is :rejected(index)
    and truth.is_innocent(lab.ledger.rejections[index].stack, lab.changes)
}

pub fn is_shipped_bug(change: Change) -> Bool {
  change.fate is :accepted(_) and change.submission.defect is :broken | :broken_on(_)
}

// How many changes were waiting at each minute, from the opening until now.
pub fn queue_lengths(lab: Lab) -> List<Int> {
  var lengths = List.filled(lab.now - clock.opening + 1, 0)
  for change in counted_tries(lab) {
    lengths[change.submission.at - clock.opening] += 1
    if change.left_at is some(left) { lengths[left - clock.opening] -= 1 }
  }

  for minute in 1..lengths.size { lengths[minute] += lengths[minute - 1] }
  lengths
}

fn rounded_ratio(total: Int, count: Int) -> Int {
  if count == 0 { 0 } else { (2 * total + count) / (2 * count) }
}
