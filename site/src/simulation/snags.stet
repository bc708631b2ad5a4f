// The lab would rather stand still than break a rule. These are the reasons that it can have to.
import ../rules/evidence { ChangeId }
import ../rules/phones { Model, Phone }
import ./lab { Lab }

pub type Snag = no_phone(Model) | one_witness(change: ChangeId, phone: Phone)

pub fn find(lab: Lab) -> Snag? {
  if lab.is_closed() { return none }
  if lab.ledger.required.first_where(model => lab.shelf.plugged_in(model).is_empty())
      is some(model) {
    return :no_phone(model)
  }

  front = try lab.plan.batches.first()
  strikes = lab.ledger.strikes(front.height)
  if front.size() > 1 or strikes.size < lab.policy.strikes_to_reject() { return none }
  witness = strikes[0].phone
  if evidence.has_two_phones(strikes) or lab.shelf.plugged_in(witness.model) != [witness] {
    return none
  }

  // A model that has yet to report may still be the second witness.
  others = lab.ledger.required.filter(model => model != witness.model)
  if not others.all(model => lab.ledger.has_passed(front.height, model)) { return none }

  :one_witness(lab.ledger.waiting()[0], witness)
}

// The spare phone that would get the queue moving.
pub fn Snag.remedy(self, lab: Lab) -> Phone {
  model = match self {
    :no_phone(missing) => missing
    :one_witness(_, phone) => phone.model
  }

  model.phones().first_where(phone => lab.shelf.duty(phone) == :drawer)
    else panic("a snag has a spare")
}
