// The phones, what each is doing, the duty that the owner has given it, and who's in quarantine.
import icons { Icon }
import ../console
import ../rules/phones { Model, Phone }
import ../rules/shelf { Duty }
import ../simulation/records { Run }
import ../wording

// A phone's screen shows how its run went for this many minutes.
const result_minutes = 2

pub view PhoneShelf() {
  live used = console.lab.shelf.ports_used()

  <section class="panel full" aria-labelledby="shelf-title">
    <header>
      <h2 id="shelf-title">"The shelf"</h2>
      <p>
        "A false alarm is a failure that turned out to be wrong. Can you spot the flaky phones?"
      </p>
      <span class="badge" id="ports">
        <Icon name={icons.usb}/>
        "{@used} of {shelf.ports} ports in use"
      </span>
    </header>
    <div class="racks">
      for model in Model.all { <Rack model={model}/> }
    </div>
  </section>
}

view Rack(model: Model) {
  live alarms = console.lab.false_alarms()

  <div class="rack {model.name}">
    <h3>
      "{model.title} "
      <small>
        "{model.run_minutes} min a run"
        if not console.lab.ledger.required.has(model) { ", not required" }
      </small>
    </h3>
    <ul>
      for phone in model.phones() { <Berth phone={phone} alarms={@alarms}/> }
    </ul>
    <Reprieves model={model} alarms={@alarms}/>
  </div>
}

// Says why a phone that has reached the limit can't be quarantined.
view Reprieves(model: Model, alarms: List<Int>) {
  limit = console.lab.alarm_limit else return

  for phone in console.lab.quarantine.suspects(limit, console.lab.shelf, alarms) {
    if phone.model == model
        and not console.lab.quarantine.can_admit(phone, console.lab.shelf, alarms) {
      <p class="reprieve">
        "{phone.title} works on despite its false alarms: there's no spare, and fewer than two "
        "other {model.title}s are working."
      </p>
    }
  }
}

view Berth(phone: Phone, alarms: List<Int>) {
  live duty = console.lab.shelf.duty(phone)
  live count = alarms[Int(phone)]
  live charges = console.lab.quarantine.charges(phone, alarms)
  live is_quarantined = console.lab.quarantine.has(phone)
  live is_on = console.lab.effective_duty(phone) != :drawer
  live needs_port = @duty == :drawer and console.lab.shelf.ports_used() == shelf.ports

  <li class={phone.name} class.stowed={not @is_on and not @is_quarantined}>
    <div class="stand">
      <Handset phone={phone} is_on={@is_on} is_quarantined={@is_quarantined}/>
    </div>
    <select
      aria-label="Duty of {phone.title}"
      value={@duty}
      on.change={console.set_duty(phone, value)}
    >
      for choice in Duty.all {
        is_barred = @needs_port and choice != :drawer

        <option value={choice.name} disabled={is_barred}>
          {choice.title}
          if is_barred { " (unplug another first)" }
        </option>
      }
    </select>
    <small class="alarms" class.some={@count > 0}>{wording.of_alarms(@count)}</small>
    if @charges < @count { <small class="standing">"{@charges} since release"</small> }
    if @is_quarantined { <Release phone={phone}/> }
    if console.lab.quarantine.stands_in_for(phone) is some(replaced) {
      <small class="standing stand-in">
        if @is_quarantined { "Stood in for " } else { "Stands in for " }
        <b>{replaced.title}</b>
      </small>
    }
    if console.has_xray { <Flakiness phone={phone}/> }
  </li>
}

view Release(phone: Phone) {
  // The button goes, so the focus moves to the control beside it.
  fn release() {
    console.release(phone)
    Window.focus_match("select[aria-label='Duty of {phone.title}']", 0)
  }

  <small class="standing held">"In quarantine"</small>
  if not console.is_closed {
    <button class="small" aria-label="Release {phone.title}" on.click={release()}>"Release"</button>
  }
}

view Flakiness(phone: Phone) {
  live percent = console.lab.day.flakiness[Int(phone)]

  <label class="flakiness">
    <small>"{@percent}% flaky"</small>
    <input
      type="range"
      aria-label="Flakiness of {phone.title}"
      min="0"
      max="100"
      value={@percent}
      on.input={console.set_flakiness(phone, value)}
    />
  </label>
}

view Handset(phone: Phone, is_on: Bool, is_quarantined: Bool) {
  live run = recent_run(phone)

  <div class="handset">
    <b>{phone.title}</b>
    if is_quarantined {
      <div class="screen locked"><Icon name={icons.lock}/></div>
    } else if is_on and @run is some(run) {
      <Screen key={run.id} run={run}/>
    } else {
      <div class="screen">
        if is_on { "idle" } else { "off" }
      </div>
    }
  </div>
}

fn recent_run(phone: Phone) -> Run? {
  run = try console.lab.runs.last_where(other => other.phone == phone)
  if console.lab.now < run.end + result_minutes and not console.is_closed { run } else { none }
}

view Screen(run: Run) {
  <div class="screen {run.outcome.name}" style.--done="{run.percent_done(console.lab.now)}%">
    match run.outcome {
      :running => <span class="figure">"{run.end - console.lab.now} min"</span>
      :passed => <Icon name={icons.check}/><span class="sr-only">"passed"</span>
      :failed => <Icon name={icons.x}/><span class="sr-only">"failed"</span>
      :stopped => <Icon name={icons.ban}/><span class="sr-only">"stopped"</span>
    }
    <span class="stack-name">{wording.span(run.changes)}</span>
  </div>
}
