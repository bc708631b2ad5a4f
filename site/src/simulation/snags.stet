// The lab would rather stand still than break a rule. These are the reasons that it can have to.
import ../rules/evidence { ChangeId }
import ../rules/phones { Model, Phone }
import ./lab { Lab }

pub type Snag = no_phone(Model) | one_witness(change: ChangeId, phone: Phone)

pub fn find(lab: Lab) -> Snag? {
  if lab.is_closed() { return none }
  if lab.ledger.required.first_where(model => lab.working(model).is_empty()) is some(model) {
    return :no_phone(model)
  }

  front = try lab.plan.batches.first()
  strikes = lab.ledger.strikes(front.height)
  if front.size() > 1 or strikes.size < lab.policy.strikes_to_reject() { return none }
  witness = strikes[0].phone
  if evidence.has_two_phones(strikes) or lab.working(witness.model) != [witness] { return none }

  // A model that has yet to report may still be the second witness.
  others = lab.ledger.required.filter(model => model != witness.model)
  if not others.all(model => lab.ledger.has_passed(front.height, model)) { return none }

  :one_witness(lab.ledger.waiting()[0], witness)
}

// The model that the lab is short of.
fn Snag.model(self) -> Model {
  match self {
    :no_phone(missing) => missing
    :one_witness(_, phone) => phone.model
  }
}

// The phone that would get the queue moving if it were plugged in. Unlike quarantine's spare, it
// may have false alarms. There's none if the witness is the only one outside quarantine.
pub fn Snag.phone_to_plug_in(self, lab: Lab) -> Phone? {
  @model()
    .phones()
    .first_where(phone => lab.effective_duty(phone) == :drawer and not lab.quarantine.has(phone))
}

// The phones whose release would get the queue moving. Those are the ones that have a port to go
// back to. That may send a witness to the drawer, but its failures still count.
pub fn Snag.releases(self, lab: Lab) -> List<Phone> {
  @model()
    .phones()
    .filter(
      phone => lab.quarantine.has(phone)
        and lab.quarantine.duty_when_released(phone, lab.shelf) != :drawer
    )
}
