// The day's story, with the latest line first.
import icons { Icon }
import ../console
import ../simulation/clock
import ../simulation/records { Entry }
import ../wording

pub view Log() {
  <section class="panel log" aria-labelledby="log-title">
    <header><h2 id="log-title">"Log"</h2></header>
    <ol id="log" tabindex="0" aria-label="Log entries">
      for place, entry in reverse console.lab.log key place { <Line entry={entry}/> }
      if console.lab.log.is_empty() { <li class="muted">"Nothing has happened yet."</li> }
    </ol>
  </section>
}

view Line(entry: Entry) {
  <li class="line">
    <span class="at">{clock.time_text(entry.at)}</span>
    match entry.event {
      :accepted(_) => <span class="pass"><Icon name={icons.check}/></span>
      :split(_) => <span class="hunt"><Icon name={icons.scissors}/></span>
      :rejected(_, _) => <span class="fail"><Icon name={icons.x}/></span>
      :withdrawn(_, _) => <span><Icon name={icons.undo_2}/></span>
      :quarantined(_, _) => <span class="doubt"><Icon name={icons.lock}/></span>
      :stood_in(_, _) => <span><Icon name={icons.arrow_left_right}/></span>
      :released(_, _) => <span><Icon name={icons.lock_open}/></span>
      :tried_after_quarantine(_, _) => <span class="doubt"><Icon name={icons.rotate_cw}/></span>
      :try_requested(_, _) => <span><Icon name={icons.rotate_cw}/></span>
      :set(_) => <span><Icon name={icons.sliders_horizontal}/></span>
    }
    <span class="words">{wording.of_event(entry.event)}</span>
  </li>
}
