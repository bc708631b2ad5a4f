// The sentences in which the console tells what the lab has done.
import ./rules/evidence { ChangeId }
import ./rules/plan { Policy }
import ./simulation/records { Event }
import ./simulation/snags { Snag }

// Names a batch by its ends. Any numbers that are missing between them were removed earlier.
pub fn span(ids: [ChangeId]) -> Text {
  first = ids.first() else return ""
  if ids.size == 1 { "#{first}" } else { "#{first}–{ids[ids.size - 1]}" }
}

pub fn of_snag(snag: Snag) -> Text {
  match snag {
    :no_phone(model) => "Nothing can be accepted, because no {model.title} is plugged in."
    :one_witness(change, phone) => "#{change} keeps failing, but only on {phone.title}. It can't be rejected without a second phone."
  }
}

pub fn of_policy(policy: Policy) -> Text {
  "batches of {policy.batch_size}, {policy.lookahead} at once, with {policy.retries.with_noun("retry", "retries")}"
}

pub fn of_event(event: Event) -> Text {
  match event {
    :accepted([id]) => "Accepted #{id}."
    :accepted(ids) => "Accepted {ids.size} changes, {span(ids)}."
    :split(ids) => "{span(ids)} failed, and was split in two."
    :rejected(id, wasted) => "Rejected #{id}, and threw away {wasted.with_noun("run", "runs")}."
    :withdrawn(id, wasted) =>
      "You withdrew #{id}, which threw away {wasted.with_noun("run", "runs")}."
    :policy_set(policy) => "You chose {of_policy(policy)}."
    :duty_set(phone, :any_batch) => "You let {phone.title} test any batch."
    :duty_set(phone, :front_only) => "You kept {phone.title} for the front batch."
    :duty_set(phone, :drawer) => "You put {phone.title} in the drawer."
    :required_set(model, true) => "You required the {model.title} again."
    :required_set(model, false) => "You stopped requiring the {model.title}."
  }
}
