// The page's state, and everything that the owner can do to it.
import widgets/dialog { confirm }
import ./rules/evidence { ChangeId }
import ./rules/phones { Model, Phone }
import ./rules/plan { Policy }
import ./rules/quarantine { Limit }
import ./rules/shelf { Duty }
import ./simulation/changes { Defect }
import ./simulation/clock
import ./simulation/day { Day, Percent, Scenario }
import ./simulation/lab { Lab }
import ./simulation/objections
import ./simulation/score { Score }
import ./simulation/setup { Setup }
import ./wording

pub table Speed | minutes_a_second: Int {
  slow          | 1
  brisk         | 4
  racing        | 16
}

pub type Dialog = inspector(ChangeId) | guide | question

pub var scenario = Scenario.ordinary
pub var day_number = 1
pub var lab = first_lab()
pub var is_playing = true
pub var speed = Speed.slow

// The X-ray shows what only the simulation knows: which changes are broken, and which phones are
// flaky.
pub var has_xray = false

// The clock waits while a dialog is open.
pub var dialog: Dialog? = none

pub live is_closed = @lab.is_closed()
pub live score = Score.of(@lab)

// The page opens mid-morning, when every phone is busy and a bug is about to be found.
fn first_lab() -> Lab {
  var opened = Lab(Day.of(:ordinary, 1))
  opened.run_until(clock.opening + 90)
  opened
}

task run_clock {
  run while @is_playing and not @is_closed and @dialog is none
  restart on @speed

  loop {
    await sleep(1s / @speed.minutes_a_second)
    @lab.tick()
  }
}

pub fn toggle_playing() { @is_playing = not @is_playing }

pub fn set_speed(chosen: Speed) { @speed = chosen }

pub fn step() {
  @is_playing = false
  @lab.tick()
}

pub fn finish_day() { @lab.run_until(clock.midnight) }

// Returns true if the owner goes ahead. `decline` is the harmless answer, and has the focus.
fn ask(title: Str, detail: Str, accept: Str, decline: Str) -> Bool {
  @dialog = :question
  answer =
    await confirm(title, detail: detail, accept: accept, decline: decline, is_destructive: true)
  @dialog = none
  answer
}

fn may_leave_day(title: Str, detail: Str) -> Bool {
  not @lab.is_being_played() or await ask(title, detail, "Leave it", "Keep this day")
}

pub action replay_day() {
  skip if running

  detail = "It starts again at 09:00, with your settings and the changes that you submitted. Its runs, verdicts and log will be lost."
  if await may_leave_day("Leave this day, and replay it?", detail) { replace_lab(@lab.day) }
}

pub action open_day(chosen: Scenario, number: Int) {
  skip if running

  detail = "Your settings carry over, but this day's changes, runs, verdicts and log will be lost."
  if not await may_leave_day("Leave this day for {chosen.title}, Day {number}?", detail) { return }
  @scenario = chosen
  @day_number = number
  replace_lab(Day.of(chosen, number))
}

// The owner's settings carry over to whichever day is opened next.
fn replace_lab(take day: Day) { @lab = Setup.of(@lab).open(day, @lab.policy) }

pub fn set_policy(policy: Policy) { @lab.set_policy(policy) }

pub action set_required(model: Model, is_required: Bool) {
  skip if running

  if is_required or await may_drop(model) { apply_required(model, is_required) }
}

fn may_drop(model: Model) -> Bool {
  failures = objections.find(@lab, model)
  if failures.is_empty() { return true }
  detail = wording.of_objection(failures, @lab.ledger.accepted_count)
  await ask("Stop requiring the {model.title}?", detail, "Drop it", "Keep requiring it")
}

// The page disables the choices that the lab would refuse, so these three have nothing to report.
fn apply_required(model: Model, is_required: Bool) { _ = @lab.set_required(model, is_required) }

pub fn set_duty(phone: Phone, duty: Duty) { _ = @lab.set_duty(phone, duty) }

pub fn release(phone: Phone) { _ = @lab.release(phone) }

pub fn set_alarm_limit(limit: Limit?) { @lab.set_alarm_limit(limit) }

pub fn submit(defect: Defect) { @lab.submit(defect) }

pub fn submit_clashing_pair() { @lab.submit_clashing_pair() }

pub fn toggle_xray() { @has_xray = not @has_xray }

pub fn set_flakiness(phone: Phone, percent: Percent) { @lab.set_flakiness(phone, percent) }

pub fn inspect(id: ChangeId) { @dialog = :inspector(id) }

pub fn show_guide() { @dialog = :guide }

pub fn close_dialog() { @dialog = none }

pub fn withdraw(id: ChangeId) { _ = @lab.withdraw(id) }

pub fn request_try(id: ChangeId) -> ChangeId? { @lab.request_try(id) }
