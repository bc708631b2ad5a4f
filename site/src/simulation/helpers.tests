import ../rules/evidence { ChangeId }
import ../rules/phones { Phone }
import ../rules/plan { Policy }
import ./changes { Defect, Submission }
import ./clock
import ./day { Day }
import ./lab { Lab }

// A day on which these changes are all waiting at 09:00, and no phone is flaky.
pub fn day_of(defects: [Defect]) -> Day {
  Day {
    submissions: defects.map(defect => Submission {
      at: clock.opening,
      title: "",
      author: "",
      defect,
    }),
  }
}

pub fn played(day: Day, policy: Policy) -> Lab {
  var lab = Lab(day, policy: policy)
  lab.run_until(clock.midnight)
  lab
}

// An empty lab that quarantines after one false alarm, in which these phones fail everything.
pub fn lab_with_flaky(phones: [Phone]) -> Lab {
  var lab = Lab(Day {}, alarm_limit: 1)
  for phone in phones { lab.set_flakiness(phone, 100) }
  lab
}

// The minutes are counted from 09:00.
pub fn submit_at(edit lab: Lab, minutes: [Int], defect: Defect = :sound) {
  for minute in minutes {
    lab.run_until(clock.opening + minute)
    lab.submit(defect)
  }
}

// Asks for a new try of the change, at this many minutes from 09:00.
pub fn request_try_at(edit lab: Lab, minute: Int, id: ChangeId) {
  lab.run_until(clock.opening + minute)
  expect lab.request_try(id) == lab.changes.size
}
