// Every run and every stay in quarantine, as a bar in its phone's lane.
import icons { Icon }
import ../axes { Period }
import ../console
import ../rules/phones { Phone }
import ../simulation/clock
import ../simulation/records { Run, Spell }
import ../wording
import ./time_grid { TimeGrid }

pub view Timeline() {
  var is_whole_day = false
  live now = console.lab.now
  live period = if @is_whole_day or console.is_closed {
    axes.whole_day(@now)
  } else {
    axes.recent(@now)
  }

  live runs = console.lab.runs.filter(run => run.end > @period.start)
  live phones = Phone.all.filter(
    phone => console.lab.effective_duty(phone) != :drawer
      or @runs.any(run => run.phone == phone)
      or not spells_in(@period, phone).is_empty()
  )
  live quarantined = @phones.filter(phone => console.lab.quarantine.has(phone))
  live quarantine_note = if @quarantined.is_empty() {
    ""
  } else {
    ". In quarantine: {@quarantined.map(phone => phone.title).join(", ")}"
  }

  <div class="legend">
    <span><i class="bar running"></i>"Running"</span>
    <span><i class="bar passed"></i>"Passed"</span>
    <span><i class="bar failed"></i>"Failed"</span>
    <span><i class="bar stopped wasted"></i>"Wasted"</span>
    <span><i class="verdict"></i>"Rejection"</span>
    if @phones.any(phone => not spells_in(@period, phone).is_empty()) {
      <span><i class="spell"></i><Icon name={icons.lock}/>"In quarantine"</span>
    }
    if console.has_xray { <span><i class="bar failed flake"></i>"Flake"</span> }
    if not console.is_closed {
      <label><input type="checkbox" role="switch" checked={edit @is_whole_day}/>"Whole day"</label>
    }
  </div>
  <div
    class="timeline"
    role="img"
    aria-label="A timeline of {@runs.size.with_noun("run", "runs")}{@quarantine_note}"
  >
    <div class="names">
      for phone in @phones {
        <span class.held={@quarantined.has(phone)}>
          {phone.title}
          if @quarantined.has(phone) { <Icon name={icons.lock}/> }
        </span>
      }
    </div>
    <div class="plot">
      <TimeGrid period={@period}/>
      <div class="lanes">
        <Rejections period={@period}/>
        <div class="now" style.left="{@period.place(@now)}%"></div>
        for phone in @phones {
          <div class="track {phone.name}">
            for place, spell in spells_in(@period, phone) key place {
              <Band spell={spell} period={@period}/>
            }
            for run in @runs if run.phone == phone { <Bar run={run} period={@period}/> }
          </div>
        }
      </div>
    </div>
  </div>
}

fn spells_in(period: Period, phone: Phone) -> List<Spell> {
  records.spells(phone, console.lab.log)
    .filter(spell => (spell.end else console.lab.now) >= period.start)
}

view Band(spell: Spell, period: Period) {
  end = spell.end else console.lab.now
  until = if spell.end is none { "" } else { " to {clock.time_text(end)}" }

  <div
    class="spell"
    style.left="{period.place(spell.start)}%"
    style.width="{period.place(period.start + end - spell.start)}%"
    data-tip="In quarantine from {clock.time_text(spell.start)}{until}"
  ></div>
}

view Bar(run: Run, period: Period) {
  <div
    class="bar {run.outcome.name}"
    class.wasted={run.is_wasted()}
    class.flake={run.is_flake and console.has_xray}
    style.left="{period.place(run.start)}%"
    style.width="{period.place(period.start + run.end - run.start)}%"
    data-tip="{wording.span(run.changes)}: {wording.of_outcome(run, console.has_xray)}"
  ></div>
}

// Each label has a slot in a grid of minutes, so the browser finds it a row where it touches no
// other.
view Rejections(period: Period) {
  <div class="rejections" style.--minutes={period.end - period.start}>
    for change in console.lab.changes {
      if change.fate is :rejected(_) and change.left_at is some(at) and at >= period.start {
        label = "#{change.id}"

        <div class="slot" style.--at={at - period.start} style.--letters={label.size}>
          <div class="verdict" style.left="{period.place(at)}%"><span>{label}</span></div>
        </div>
      }
    }
  </div>
}
