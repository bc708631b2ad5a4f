// The sentences in which the console tells what the lab has done.
import ./rules/evidence { ChangeId }
import ./simulation/snags { Snag }

// Names a batch by its ends. Any numbers that are missing between them were removed earlier.
pub fn span(ids: [ChangeId]) -> Text {
  first = ids.first() else return ""
  if ids.size == 1 { "#{first}" } else { "#{first}–{ids[ids.size - 1]}" }
}

pub fn of_snag(snag: Snag) -> Text {
  match snag {
    :no_phone(model) => "Nothing can be accepted, because no {model.title} is plugged in."
    :one_witness(change, phone) => "#{change} keeps failing, but only on {phone.title}. It can't be rejected without a second phone."
  }
}
