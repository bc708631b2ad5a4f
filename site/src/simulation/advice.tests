import ./day { Day }
import ./lab { Lab }

type Few = Int where 0 <= it <= 2

test "the best trial is the first that's left when the worse are struck out, aim by aim" (
  figures: List<(Few, Few, Few, Few, Few)>,
) {
  blank = Score.of(Lab(Day {}))
  var trials = List<Trial>()
  for runs, (waiting, innocents, bugs_shipped, average_wait, wasted_runs) in figures {
    score = Score { ..blank, waiting, innocents, bugs_shipped, average_wait, wasted_runs, runs }
    trials.push(Trial { policy: Policy {}, score })
  }

  var left = trials.map(trial => trial.score)
  keep_least(edit left, score => score.waiting)
  keep_least(edit left, score => score.innocents)
  keep_least(edit left, score => score.bugs_shipped)
  keep_least(edit left, score => score.average_wait)
  keep_least(edit left, score => score.wasted_runs)
  expect best(trials)?.score == left.first()
}

fn keep_least(edit scores: List<Score>, figure: fn(Score) -> Int) {
  least = scores.map(figure).min()
  scores.retain(score => figure(score) == least)
}
