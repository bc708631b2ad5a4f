// How far each batch has got, as the console shows it.
import ../rules/evidence { ChangeId }
import ../rules/phones { Model }
import ../rules/plan { Batch }
import ./lab { Lab }

pub table Stage | title: Str | detail: Str {
  testing       | "Testing"  | "It's at the front, with only accepted changes under it."
  hoping        | "Hoping"   | "It's being tested as if the batches ahead of it had passed."
  halved        | "Split"    | "It's part of a batch that failed."
  retrying      | "Retrying" | "It failed, but that may have been the phone."
  failed        | "Failed"   | "It has failed, and will be looked into when it gets to the front."
  on_trial      | "On trial" | "It failed by itself. It takes two different phones to reject it."
  on_hold       | "On hold"  | "A batch ahead of it has failed, so no new runs are started."
}

// One model's part in testing a batch. `strikes` are its failures that no pass has overruled.
pub data Check { key model: Model, has_passed: Bool, strikes: Int, run: Size? }

// `assumed` is how many waiting changes are under the batch.
pub data Progress {
  key height: Size,
  assumed: Int,
  changes: List<ChangeId>,
  stage: Stage,
  checks: List<Check>,
}

pub fn of_batches(lab: Lab) -> List<Progress> {
  var rows = List<Progress>()
  for place, batch in lab.plan.batches {
    rows.push(Progress {
      height: batch.height,
      assumed: batch.first - lab.ledger.accepted_count,
      changes: lab.ledger.line[batch.first..batch.height],
      stage: stage_of(place, lab),
      checks: Model.all
        .filter(model => lab.ledger.required.has(model))
        .map(model => check_of(batch, model, lab)),
    })
  }

  rows
}

pub fn unbatched(lab: Lab) -> [ChangeId] { lab.ledger.line[lab.plan.top(lab.ledger)..] }

// The changes that left the queue most recently, with the latest last.
pub fn last_settled(lab: Lab, count: Size) -> List<ChangeId> {
  settled = lab.changes.filter_map(change => change.left_at.map(at => (at, change.id))).sorted()
  settled[max(settled.size - count, 0)..].map(((_, id)) => id)
}

fn stage_of(place: Size, lab: Lab) -> Stage {
  // A batch that's stacked on a failure usually fails too, but that says nothing about its own
  // changes.
  ahead = lab.plan.batches[..place]
  if ahead.any(other => plan.is_failed(lab.ledger, other.height, lab.policy)) { return :on_hold }

  batch = lab.plan.batches[place]
  if plan.is_failed(lab.ledger, batch.height, lab.policy) {
    return if place == 0 and batch.size() == 1 { :on_trial } else { :failed }
  }

  if not lab.ledger.strikes(batch.height).is_empty() { return :retrying }
  if batch.is_split { :halved } else if place == 0 { :testing } else { :hoping }
}

fn check_of(batch: Batch, model: Model, lab: Lab) -> Check {
  Check {
    model,
    has_passed: lab.ledger.has_passed(batch.height, model),
    strikes: lab.ledger.strikes(batch.height).count(strike => strike.phone.model == model),
    run: lab.active.first_where(
      busy => busy.stack.size == batch.height and busy.phone.model == model
    )?.run,
  }
}
