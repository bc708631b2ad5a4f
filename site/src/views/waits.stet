// Two charts of the whole day: how long the queue was, and how long each change waited.
import ../axes { Period }
import ../console
import ../simulation/clock
import ../simulation/records { Change }
import ../simulation/score
import ../wording
import ./time_grid { TimeGrid }

pub view Waits() {
  live period = axes.whole_day(console.lab.now)

  <QueueChart period={@period}/>
  <WaitChart period={@period}/>
}

view QueueChart(period: Period) {
  live lengths = score.queue_lengths(console.lab)
  live peak = @lengths.max() else 0
  live top = axes.ceiling(@peak)

  <div class="legend">
    <h3>"Changes waiting"</h3>
    <span><i class="setting"></i>"You changed a setting"</span>
  </div>
  <Chart period={period} top={@top} label="The queue's length, which peaked at {@peak}">
    <svg viewBox="0 0 {period.end - period.start} {@top}" preserveAspectRatio="none">
      <path class="area" d={area_path(@lengths, @top)}/>
    </svg>
  </Chart>
}

// The path's units are minutes across and changes down. It has a corner wherever the length
// changes.
fn area_path(lengths: [Int], top: Int) -> Text {
  var path = "M0 {top}", previous = 0
  for minute, length in lengths {
    if length != previous { path += " H{minute} V{top - length}" }
    previous = length
  }

  "{path} H{lengths.size - 1} V{top}"
}

view WaitChart(period: Period) {
  live judged =
    console.lab.counted_tries().filter(change => change.fate is :accepted(_) | :rejected(_))
  live top = axes.ceiling(@judged.map(change => change.wait(console.lab.now)).max() else 0)

  <div class="legend">
    <h3>"Minutes each change waited for its verdict"</h3>
    <span><i class="dot"></i>"Accepted"</span>
    <span><i class="dot rejected"></i>"Rejected"</span>
    <span><i class="dot rejected wronged"></i>"Innocent"</span>
  </div>
  <Chart
    period={period}
    top={@top}
    label="The waits of {@judged.size.with_noun("change", "changes")}"
  >
    for change in @judged { <Dot change={change} period={period} top={@top}/> }
  </Chart>
}

view Dot(change: Change, period: Period, top: Int) {
  left_at = change.left_at else return
  wait = change.wait(left_at)

  <i
    class="dot"
    class.rejected={change.fate is :rejected(_)}
    class.wronged={score.is_innocent(change, console.lab)}
    style.left="{period.place(left_at)}%"
    style.bottom="{100.0 * F64(wait) / F64(top)}%"
    data-tip="#{change.id} waited {clock.duration_text(wait)}"
  ></i>
}

view Chart(period: Period, top: Int, label: Str, children: view()) {
  <div class="chart" role="img" aria-label={label}>
    <div class="scale"><span>"{top}"</span><span>"{top / 2}"</span><span>"0"</span></div>
    <div class="plot">
      <TimeGrid period={period}/>
      <div class="field">
        children()
        for place, entry in console.lab.log key place {
          if entry.event is :set(_) {
            <i
              class="setting"
              style.left="{period.place(entry.at)}%"
              data-tip={wording.of_event(entry.event)}
            ></i>
          }
        }
      </div>
    </div>
  </div>
}
