import ../rules/evidence { ChangeId }
import ../rules/phones { Phone }
import ../rules/plan { Policy }
import ./changes { Defect, Submission }
import ./clock
import ./day { Day, Percent }
import ./lab { Lab }
import ./setup { Setup }

// A day on which these changes are all waiting at 09:00, and the flaky phones fail everything.
pub fn day_of(defects: [Defect], flaky: [Phone] = []) -> Day {
  Day {
    submissions: defects.map(defect => Submission {
      at: clock.opening,
      title: "",
      author: "",
      defect,
    }),
    flakiness: Phone.all.map(phone => Percent(if flaky.has(phone) { 100 } else { 0 })),
  }
}

pub fn played(day: Day, policy: Policy) -> Lab {
  var lab = Lab(day, policy: policy)
  lab.run_until(clock.midnight)
  lab
}

// An empty lab in which these phones fail everything.
pub fn lab_with_flaky(phones: [Phone]) -> Lab { Lab(day_of([], flaky: phones)) }

// The same, with "Quarantine after" at one false alarm.
pub fn lab_quarantining(flaky: [Phone]) -> Lab {
  Lab(day_of([], flaky: flaky), setup: Setup { alarm_limit: 1 })
}

pub fn put_in_drawer(edit lab: Lab, phones: [Phone]) {
  for phone in phones { expect lab.set_duty(phone, :drawer) }
}

// The minutes are counted from 09:00.
pub fn submit_at(edit lab: Lab, minutes: [Int], defect: Defect = :sound) {
  for minute in minutes {
    lab.run_until(clock.opening + minute)
    lab.submit(defect)
  }
}

// Asks for a new try of the change, at this many minutes from 09:00.
pub fn request_try_at(edit lab: Lab, minute: Int, id: ChangeId) {
  lab.run_until(clock.opening + minute)
  expect lab.request_try(id) == lab.changes.size
}
