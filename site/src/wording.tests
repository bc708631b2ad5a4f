import ./simulation/changes { Submission }
import ./simulation/clock
import ./simulation/day { Day }
import ./simulation/helpers { lab_quarantining, submit_at }

// The numbers that a reader would take a name such as "#1–2, #4" to mean.
fn read_back(name: Str) -> List<ChangeId> {
  var ids = List<ChangeId>()
  for part in name.split_text(", ") {
    ends = (part.strip_prefix("#") else panic("a number has no #")).cut_text("–")
    first = ends.0.to_int() else panic("a range has no start")
    last = (ends.1 else ends.0).to_int() else panic("a range has no end")
    for id in first..=last { ids.push(id) }
  }

  ids
}

test "a name stands for exactly the changes that it was given" (first: u8, are_kept: List<Bool>) {
  var ids: List<ChangeId> = [Int(first) + 1]
  for place, is_kept in are_kept {
    if is_kept { ids.push(Int(first) + 2 + place) }
  }

  expect read_back(span(ids)) == ids
}

test "without the X-ray, a settled half names the other only once that has come and been settled" (
  number: u8,
) {
  var lab = Lab(Day.of(:refactor, number))
  while not lab.is_closed() {
    lab.run_until(lab.now + 5)
    for half in lab.changes {
      if half.submission.defect is not :clash(_) or half.fate == :waiting { continue }
      other = lab.changes.first_where(
        change => change.id != half.id and change.submission.defect == half.submission.defect
      )
      words = of_truth(half, lab, false)
      if other is some(partner) and partner.fate != :waiting {
        expect words.ends_with("fails together with #{partner.id}.")
      } else {
        good = Change { ..half, submission: Submission { ..half.submission, defect: :sound } }
        expect words == of_truth(good, lab, false)
      }
    }
  }
}

test "a half whose other is yet to come says so only under the X-ray" {
  half = Submission { at: clock.opening, title: "", author: "", defect: :clash(0) }
  var lab = Lab(Day { submissions: [half, Submission { ..half, at: 600 }] })
  lab.run_until(590)
  expect of_truth(lab.change(1), lab, false) == "It's fine by itself."
  expect of_truth(lab.change(1), lab, true)
    == "It's fine by itself, but will fail together with a change that's yet to come."
}

test "a clash is a secret while a new try of a half waits, and then each half names the other's latest" {
  var lab = lab_quarantining([:lark_1, :heron_1])
  lab.set_policy(Policy { batch_size: 1, lookahead: 1 })
  lab.submit_clashing_pair()
  submit_at(edit lab, [20])
  lab.run_until(clock.opening + 28)
  expect lab.change(1).next_try == 4 and lab.ledger.waiting() == [4]
  expect [1, 2].map(id => of_truth(lab.change(id), lab, false))
    == ["It was innocent. It's fine by itself.", "It's fine by itself."]

  lab.run_until(clock.midnight)
  expect of_truth(lab.change(2), lab, false) == "It's fine by itself, but fails together with #4."
  expect of_truth(lab.change(4), lab, false) == "It's fine by itself, but fails together with #2."
}
