// How the owner's day compares with testing singly, and with the best fixed policy.
import ../console
import ../simulation/clock { duration_text }
import ../simulation/replay
import ../simulation/score { Score }
import ../trials
import ../wording

pub view Report() {
  live singly = trials.as_played.replay(replay.one_at_a_time(1))

  <trials.Runner script={trials.as_played}/>
  <div class="report">
    <h3 role="status">"The lab closed at {clock.time_text(console.lab.now)}."</h3>
    <div class="cards">
      <Card id="yours" title="Your day" detail="as you played it" score={console.score}/>
      <Card id="singly" title="One at a time" detail="no batches, with 1 retry" score={@singly}/>
      if trials.hindsight is some(best) {
        <Card
          id="best"
          title="In hindsight"
          detail={wording.of_policy(best.policy)}
          score={best.score}
        />
      } else {
        <div class="outcome skeleton"></div>
      }
    </div>
    <p id="replayed" class="muted">
      "Both replays keep your day's withdrawals, requests for new tries, releases, duties, required "
      "models, flakiness and “Quarantine after”, each from the minute that you chose it. "
      "Only the policy differs."
    </p>
    <div class="row">
      <button class="primary" on.click={console.open_day(console.scenario, console.day_number + 1)}>
        "Open the next day"
      </button>
      <button on.click={console.replay_day()}>"Try this day again"</button>
    </div>
  </div>
}

view Card(id: HtmlName, title: Str, detail: Str, score: Score) {
  <div class="outcome" id={id}>
    <h4>{title}<small>{detail}</small></h4>
    <p><b>{duration_text(score.average_wait)}</b>" average wait"</p>
    <p>{score.wasted_runs.with_noun("wasted run", "wasted runs")}</p>
    <p class.danger={score.innocents > 0}>
      "{score.innocents.with_noun("innocent", "innocents")} rejected"
    </p>
    <p>{score.new_tries.with_noun("new try", "new tries")}</p>
    if score.waiting > 0 {
      <p class="danger">"{score.waiting} still waiting at midnight"</p>
    }
    if score.bugs_shipped > 0 {
      <p class="danger">"{score.bugs_shipped.with_noun("bug", "bugs")} got through"</p>
    }
  </div>
}
