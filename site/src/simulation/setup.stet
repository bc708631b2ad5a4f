// The owner's settings: all of them as a day opens, and one at a time as they're changed.
import ../rules/phones { Model, Phone }
import ../rules/plan { Policy }
import ../rules/quarantine { Limit }
import ../rules/shelf { Duty, Shelf }
import ./day { Day }
import ./lab { Lab }

// The policy is kept apart, since it's what a replay varies. Flakiness belongs to the day.
pub data Setup {
  shelf: Shelf = Shelf(),
  required: List<Model> = Model.all,
  alarm_limit: Limit? = none,
} where not required.is_empty()

// The settings as they are now.
pub fn Setup.of(lab: Lab) -> Setup {
  claim result.required == lab.ledger.required

  Setup { shelf: lab.shelf, required: lab.ledger.required, alarm_limit: lab.alarm_limit }
}

pub fn Setup.open(self, take day: Day, policy: Policy) -> Lab {
  claim result.ledger.required == @required

  Lab(day, policy: policy, setup: self)
}

// What one setting was changed to. The log and the moves both record it this way.
pub type Setting = policy(Policy) | duty(Phone, Duty) | required(Model, Bool) | alarm_limit(Limit?)
