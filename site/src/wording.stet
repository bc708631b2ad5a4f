// The sentences in which the console tells what the lab has done.
import ./rules/evidence { ChangeId, Result }
import ./rules/phones { Phone }
import ./rules/plan { Policy }
import ./simulation/lab { Lab }
import ./simulation/records { Change, Event, Run }
import ./simulation/score
import ./simulation/setup { Setting }
import ./simulation/snags { Snag }
import ./simulation/truth

// Names exactly these changes, as in "#1–2, #4" once #3 has been withdrawn.
pub fn span(ids: [ChangeId]) -> Text {
  var ranges = List<(ChangeId, ChangeId)>()
  for id in ids {
    if ranges.last() is some((first, last)) and id == last + 1 {
      ranges[ranges.size - 1] = (first, id)
    } else {
      ranges.push((id, id))
    }
  }

  ranges
    .map(((first, last)) => if first == last { "#{first}" } else { "#{first}–{last}" })
    .join(", ")
}

pub fn of_snag(snag: Snag, lab: Lab) -> Text {
  match snag {
    :no_phone(model) if not lab.shelf.plugged_in(model).is_empty() => "Every {model.title} that's plugged in is in quarantine, so a stack that hasn't passed on one yet can't be accepted."
    :no_phone(model) =>
      "No {model.title} is plugged in, so a stack that hasn't passed on one yet can't be accepted."
    :one_witness(change, phone) => "#{change} keeps failing, but only on {phone.title}. It can't be rejected without a second phone."
  }
}

// The failures are all of one stack on one model, and `base` of its changes have been accepted.
pub fn of_objection(failures: [Result], base: Size) -> Text {
  stack = span(failures[0].stack[base..])
  phones = Phone.all.filter(phone => failures.any(failure => failure.phone == phone))
  "The stack {stack} has failed on {phones.map(phone => phone.title).join(" and ")}. "
    + "Without this model it may be accepted, even if it has a bug."
}

pub fn of_policy(policy: Policy) -> Text {
  retries = policy.retries.with_noun("retry", "retries")
  "batches of {policy.batch_size}, {policy.lookahead} at once, with {retries}"
}

pub fn of_event(event: Event) -> Text {
  match event {
    :accepted([id]) => "Accepted #{id}."
    :accepted(ids) => "Accepted {ids.size} changes, {span(ids)}."
    :split(ids) => "{span(ids)} failed, and was split in two."
    :rejected(id, wasted) => "Rejected #{id}, and threw away {wasted.with_noun("run", "runs")}."
    :withdrawn(id, wasted) =>
      "You withdrew #{id}, which threw away {wasted.with_noun("run", "runs")}."
    :set(setting) => of_setting(setting)
    :quarantined(phone, alarms) => "Quarantined {phone.title} after {of_alarms(alarms)}."
    :stood_in(phone, replaced) => "{phone.title} stands in for {replaced.title}."
    :released(phone, some(stand_in)) =>
      "You released {phone.title}, and {stand_in.title} stopped standing in."
    :released(phone, none) => "You released {phone.title}."
    :tried_after_quarantine(id, new_try) => "#{id} is tried again as #{new_try}."
    :try_requested(id, new_try) => "You asked for #{id} to be tried again, as #{new_try}."
  }
}

fn of_setting(setting: Setting) -> Text {
  match setting {
    :policy(policy) => "You chose {of_policy(policy)}."
    :duty(phone, :any_batch) => "You let {phone.title} test any batch."
    :duty(phone, :front_only) => "You kept {phone.title} for the front batch."
    :duty(phone, :drawer) => "You put {phone.title} in the drawer."
    :required(model, true) => "You required the {model.title} again."
    :required(model, false) => "You stopped requiring the {model.title}."
    :alarm_limit(some(limit)) => "You chose to quarantine a phone after {of_alarms(limit)}."
    :alarm_limit(none) => "You chose never to quarantine a phone."
  }
}

pub fn of_alarms(count: Int) -> Text { count.with_noun("false alarm", "false alarms") }

// `base` is how many of the stack's changes had been accepted already.
pub fn of_stack(stack: [ChangeId], base: Size) -> Text {
  if base == 0 { return span(stack) }
  "{span(stack[base..])} on top of {base.with_noun("accepted change", "accepted changes")}"
}

pub fn of_outcome(run: Run, has_xray: Bool) -> Text {
  var words: Text = run.outcome.name
  if run.is_false_alarm {
    words += ", a false alarm"
  } else if run.is_flake and has_xray {
    words += ", a flake"
  }

  if run.voided_by is some(id) {
    words += if run.is_conviction {
      ", which convicted #{id}"
    } else {
      ", voided when #{id} was removed"
    }
  }

  words
}

// What the simulation knows about a change. Without the X-ray, a clash is a secret until both
// halves are settled, so a good change and a secret half get the same words, which are true of
// both.
pub fn of_truth(change: Change, lab: Lab, has_xray: Bool) -> Text {
  is_innocent = score.is_innocent(change, lab)
  if is_innocent and has_xray and change.submission.defect == :sound {
    return "It was innocent. There was nothing wrong with it."
  }

  words = match change.submission.defect {
    :sound if has_xray => "There's nothing wrong with it."
    :broken => "It's broken on every model."
    :broken_on(model) if score.is_shipped_bug(change) =>
      "It's broken on the {model.title}, which wasn't required, so the bug got through."
    :broken_on(model) => "It's broken, but only on the {model.title}."
    :clash(_)
      if has_xray or truth.is_pair_settled(change.id, lab.changes) => match truth.partner_of(
        change.id, lab.changes,
      ) {
        some(partner) => "It's fine by itself, but fails together with #{partner}."
        none => "It's fine by itself, but will fail together with a change that's yet to come."
      }
    :sound | :clash(_) => "It's fine by itself."
  }

  if is_innocent { "It was innocent. {words}" } else { words }
}
