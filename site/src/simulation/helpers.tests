import ../rules/plan { Policy }
import ./changes { Defect, Submission }
import ./clock
import ./day { Day }
import ./lab { Lab }

// A day on which these changes are all waiting at 09:00, and no phone is flaky.
pub fn day_of(defects: [Defect]) -> Day {
  Day {
    submissions: defects.map(defect => Submission {
      at: clock.opening,
      title: "",
      author: "",
      defect,
    }),
  }
}

pub fn played(day: Day, policy: Policy) -> Lab {
  var lab = Lab(day, policy: policy)
  lab.run_until(clock.midnight)
  lab
}
