// A day's submissions and flaky phones. They're drawn before the day starts, so that the same day
// can be played again with other settings.
import random { Rng }
import ../rules/phones { Model, Phone }
import ./changes { Defect, Submission }
import ./clock

pub type Percent = Int where 0 <= it <= 100

// `bugs` and `clashes` count the broken changes and the clashing pairs among the day's `changes`.
pub table Scenario | title: Str | changes: Int | bugs: Int | clashes: Int | lemons: Int
    | flakiness: Percent {
  ordinary | "Ordinary Tuesday" | 220 | 7 | 2  | 3 | 2
  crunch   | "Release crunch"   | 280 | 9 | 2  | 1 | 2
  heatwave | "Heatwave"         | 200 | 5 | 1  | 5 | 12
  refactor | "The big refactor" | 220 | 1 | 12 | 1 | 2
  empty    | "Empty lab"        | 0   | 0 | 0  | 0 | 0
}

// This many changes are waiting when the lab opens.
const overnight_changes = 10

// How often a lemon, which is a really unreliable phone, fails a stack that's fine.
const lemon_flakiness: Percent = 40

// The second change of a clashing pair comes at most this many places after the first.
const clash_reach = 6

// `submissions` are in the order that they arrive, and `flakiness` has an entry for each phone.
pub data Day {
  seed: Int = 0,
  submissions: List<Submission> = [],
  flakiness: List<Percent> = List.filled(Phone.all.size, 0),
}

pub fn Day.of(scenario: Scenario, number: Int) -> Day {
  seed = number * Scenario.all.size + Int(scenario)
  var rng = random.new(seed)
  times = draw_times(edit rng, scenario.changes)
  var submissions = List<Submission>()
  for place, defect in draw_defects(edit rng, scenario) {
    submissions.push(changes.invent(edit rng, times[place], defect))
  }

  Day { seed, submissions, flakiness: draw_flakiness(edit rng, scenario) }
}

fn draw_times(edit rng: Rng, count: Int) -> List<clock.Minute> {
  var times = List.filled(min(count, overnight_changes), clock.opening)
  while times.size < count {
    times.push(rng.between(clock.opening, clock.last_submission))
  }

  times.sorted()
}

fn draw_defects(edit rng: Rng, scenario: Scenario) -> List<Defect> {
  var defects = List.filled(scenario.changes, Defect.sound)
  var pairs = 0
  while pairs < scenario.clashes {
    first = rng.below(defects.size - clash_reach)
    second = first + rng.between(1, clash_reach)
    if defects[first] != :sound or defects[second] != :sound { continue }
    defects[first] = :clash(pairs)
    defects[second] = :clash(pairs)
    pairs += 1
  }

  var bugs = 0
  while bugs < scenario.bugs {
    place = rng.below(defects.size)
    if defects[place] != :sound { continue }
    defects[place] = if bugs % 2 == 0 {
      :broken
    } else {
      :broken_on(Model.all[rng.below(Model.all.size)])
    }

    bugs += 1
  }

  defects
}

fn draw_flakiness(edit rng: Rng, scenario: Scenario) -> List<Percent> {
  var flakiness: List<Percent> = List.filled(Phone.all.size, scenario.flakiness)
  for phone in rng.sample(Phone.all, scenario.lemons) { flakiness[Int(phone)] = lemon_flakiness }
  flakiness
}

test "a day has the changes, bugs and lemons that its scenario promises" (
  scenario: Scenario,
  number: u16,
) {
  day = Day.of(scenario, number)
  defects = day.submissions.map(submission => submission.defect)
  expect defects.size == scenario.changes
  expect defects.count(defect => defect is :broken | :broken_on(_)) == scenario.bugs
  for pair in 0..scenario.clashes { expect defects.count(defect => defect == :clash(pair)) == 2 }
  expect day.flakiness.count(percent => percent == lemon_flakiness) == scenario.lemons

  times = day.submissions.map(submission => submission.at)
  expect times == times.sorted() and times.all(at => clock.opening <= at <= clock.last_submission)
}

test "a day's number decides it" {
  expect Day.of(:ordinary, 1) == Day.of(:ordinary, 1)
  expect Day.of(:ordinary, 1).submissions != Day.of(:ordinary, 2).submissions
}
