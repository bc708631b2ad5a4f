// The figures that the owner is trying to improve.
import ../console
import ../simulation/clock { duration_text }

pub view Scoreboard() {
  live score = console.score

  <dl>
    <Figure id="wait" label="Average wait" amount={duration_text(@score.average_wait)}>
      "The longest is {duration_text(@score.longest_wait)}"
    </Figure>
    <Figure id="waste" label="Wasted runs" amount="{@score.wasted_runs}">
      "{@score.wasted_percent()}% of {@score.runs.with_noun("run", "runs")}"
    </Figure>
    <Figure
      id="innocents"
      label="Innocents rejected"
      amount="{@score.innocents}"
      is_bad={@score.innocents > 0}
    >
      "Out of {@score.rejected.with_noun("rejection", "rejections")}"
    </Figure>
    <Figure id="accepted" label="Accepted" amount="{@score.accepted}">
      if @score.bugs_shipped == 0 {
        "No bugs got through"
      } else {
        <strong class="danger">"{@score.bugs_shipped.with_noun("bug", "bugs")} got through"</strong>
      }
    </Figure>
    <Figure id="waiting" label="Waiting now" amount="{@score.waiting}">
      "{@score.submitted} submitted so far"
    </Figure>
    <Figure id="new-tries" label="New tries" amount="{@score.new_tries}">
      "Of rejected changes"
    </Figure>
  </dl>
}

view Figure(id: HtmlName, label: Str, amount: Str, is_bad: Bool = false, children: view()) {
  <div class="panel" id={id}>
    <dt>{label}</dt>
    <dd class="amount" class.bad={is_bad}>{amount}</dd>
    <dd class="note">children()</dd>
  </div>
}
