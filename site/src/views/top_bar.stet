// The title, the choice of day, and the clock with its controls.
import icons { Icon }
import ../console { Speed }
import ../simulation/clock
import ../simulation/day { Scenario }

pub view TopBar() {
  <header>
    <hgroup>
      <h1><Icon name={icons.layers}/>"Changes Waiting for Phones"</h1>
      <p>"Test in hopeful batches, split the failures, and never trust one phone."</p>
    </hgroup>
    <DayPicker/>
    <Transport/>
    <div class="cluster">
      <button
        class="xray"
        aria-pressed={console.has_xray}
        data-tip="See the bugs and the flaky phones, which the lab can't"
        on.click={console.toggle_xray()}
      >
        <Icon name={icons.scan_eye}/>
        "X-ray"
      </button>
      <button class="ghost" on.click={console.show_guide()}>
        <Icon name={icons.circle_question_mark}/>"Guide"
      </button>
    </div>
  </header>
}

view DayPicker() {
  <div class="cluster">
    <select
      aria-label="Kind of day"
      value={console.scenario}
      on.change={console.open_day(value, 1)}
    >
      for scenario in Scenario.all { <option value={scenario.name}>{scenario.title}</option> }
    </select>
    <button
      class="ghost icon"
      aria-label="Replay this day"
      data-tip="Replay this day from 09:00"
      on.click={console.replay_day()}
    >
      <Icon name={icons.rotate_ccw}/>
    </button>
    <button
      class="ghost icon"
      aria-label="Another day"
      data-tip="Another day of this kind"
      on.click={console.open_day(console.scenario, console.day_number + 1)}
    >
      <Icon name={icons.dices}/>
    </button>
  </div>
}

view Transport() {
  live verb = if console.is_playing { "Pause" } else { "Play" }

  <div class="cluster">
    <p class="clock">
      <small>"Day {console.day_number}"</small>
      <span id="time">{clock.time_text(console.lab.now)}</span>
    </p>
    <button
      class="primary icon"
      aria-label={@verb}
      data-tip={@verb}
      disabled={console.is_closed}
      on.click={console.toggle_playing()}
    >
      <Icon name={if console.is_playing { icons.pause } else { icons.play }}/>
    </button>
    <button
      class="ghost icon"
      aria-label="Step one minute"
      data-tip="Step one minute"
      disabled={console.is_closed}
      on.click={console.step()}
    >
      <Icon name={icons.step_forward}/>
    </button>
    <button
      class="ghost icon"
      aria-label="Finish the day"
      data-tip="Skip to the end of the day"
      disabled={console.is_closed}
      on.click={console.finish_day()}
    >
      <Icon name={icons.fast_forward}/>
    </button>
    <div class="segmented" role="group" aria-label="Speed">
      for speed in Speed.all {
        <button aria-pressed={console.speed == speed} on.click={console.set_speed(speed)}>
          "{speed.minutes_a_second}×"
        </button>
      }
    </div>
  </div>
}
