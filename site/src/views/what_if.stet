// A heat map of how this day would go under each batch size and number of retries.
import icons { Icon }
import ../console
import ../rules/plan { Policy }
import ../simulation/advice { Aim, Trial }
import ../simulation/clock
import ../trials
import ../wording

pub view WhatIf() {
  live lookahead = console.lab.policy.lookahead

  <trials.Runner script={trials.as_set}/>
  <p class="intro">
    "Each square replays this whole day, with your duties and “Quarantine after” as they are now and "
    "{@lookahead.with_noun("batch", "batches")} at once. "
    "It shows the average wait, in which the phones' luck plays a part. Click one to adopt it."
  </p>
  <div class="scroller">
    <div class="map">
      <span class="heading">"Batch size"</span>
      for size in advice.trial_batch_sizes { <span class="heading size">"{size}"</span> }
      for retries in advice.trial_retries {
        <span class="heading">{retries.with_noun("retry", "retries")}</span>
        for batch_size in advice.trial_batch_sizes {
          <Square policy={Policy { batch_size, retries, lookahead: @lookahead }}/>
        }
      }
    </div>
  </div>
  <div class="legend">
    <span><i class="ramp"></i>"Short waits to long ones"</span>
    <span><i class="yours"></i>"Your policy"</span>
    <span><Icon name={icons.star}/>"The {Aim.all.map(aim => aim.words).join(", then the ")}"</span>
  </div>
}

view Square(policy: Policy) {
  if trials.current.first_where(trial => trial.policy == policy) is some(trial) {
    <button
      class="square"
      aria-pressed={policy == console.lab.policy}
      data-tip="Use {wording.of_policy(policy)}"
      style.--heat="{heat(trial, trials.current)}%"
      on.click={console.set_policy(policy)}
    >
      <span class="sr-only">"With {wording.of_policy(policy)}: "</span>
      if trials.best?.policy == policy {
        <span class="star" role="img" aria-label="Best"><Icon name={icons.star}/></span>
      }
      <b>{clock.duration_text(trial.score.average_wait)}</b>
      <small>"{trial.score.wasted_runs} wasted"</small>
      if trial.score.waiting > 0 {
        <small class="harm">"{trial.score.waiting} unfinished"</small>
      }
      if trial.score.innocents > 0 {
        <small class="harm">{trial.score.innocents.with_noun("innocent", "innocents")}</small>
      }
      if trial.score.bugs_shipped > 0 {
        <small class="harm">{trial.score.bugs_shipped.with_noun("bug", "bugs")}</small>
      }
    </button>
  } else {
    <span class="square skeleton"></span>
  }
}

// It goes from 0 for the shortest wait to 100 for one that's three times as long.
fn heat(trial: Trial, all: [Trial]) -> Int {
  shortest = max(all.map(other => other.score.average_wait).min() else 0, 1)
  (50 * (trial.score.average_wait - shortest) / shortest).clamp(0, 100)
}
