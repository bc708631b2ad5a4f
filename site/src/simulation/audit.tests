// An auditor follows a lab minute by minute, and keeps separate books. They're made from the
// owner's actions, the record of runs and the log, and use none of the ledger's or the plan's code.
import ../rules/evidence { ChangeId, Result, Stack }
import ../rules/phones { Model, Phone }
import ../rules/plan { Policy }
import ../rules/quarantine { Limit }
import ../rules/shelf { Duty }
import ./changes { Defect }
import ./clock { Minute }
import ./day { Day, Percent }
import ./lab { Lab }
import ./records { Entry, Event, Fate, Outcome }
import ./score { Score }
import ./setup { Setup }
import ./sick_bay { SickBay }

// These are the things that an owner can do, in any order.
pub type Step =
  | wait(minutes: u8)
  | submit(Defect)
  | submit_pair
  | withdraw(place: u8)
  | request_try(place: u8)
  | set_policy(Policy)
  | set_duty(Phone, Duty)
  | set_required(Model, Bool)
  | set_flakiness(Phone, Percent)
  | set_alarm_limit(Limit?)
  | release(Phone)

data AuditedRun {
  id: Size,
  phone: Phone,
  stack: Stack,
  due: Minute,
  outcome: Outcome = :running,
  is_reliable: Bool = false,
  voided_by: ChangeId? = none,
  // It failed, and then changes under it were accepted without its model, or it was quarantined.
  is_excused: Bool = false,
  is_false_alarm: Bool = false,
}

pub type Audit {
  pub readonly lab: Lab,
  required: List<Model> = Model.all,
  accepted: Stack = [],
  waiting: Stack = [],
  // Each change's fate, and when it left the queue.
  fates: List<(Fate, Minute?)> = [],
  // Each change's place in the day's submissions.
  serials: List<Size> = [],
  // The new tries that the owner asked for.
  requested: List<ChangeId> = [],
  arrived_count: Size = 0,
  acceptance_count: Size = 0,
  rejection_count: Size = 0,
  runs: List<AuditedRun> = [],
  pub readonly sick_bay: SickBay = SickBay(),
  // The rejected changes that have had no new try, oldest first, with their witnesses.
  convicts: List<(ChangeId, List<Phone>)> = [],
  // What the log has to say next, because of the last acceptance.
  sequels: List<Event> = [],
}

pub fn Audit.new(day: Day, policy: Policy = Policy {}, limit: Limit? = none) -> Audit {
  var audit = Audit { lab: Lab(day, policy: policy, setup: Setup { alarm_limit: limit }) }
  audit.sick_bay.limit = limit
  audit.see_arrivals()
  audit
}

pub fn Audit.take_step(edit self, step: Step) {
  was_open = not @lab.is_closed()
  match step {
    :wait(minutes) => @run_until(@lab.now + Int(minutes) % 30)
    :submit(:clash(_)) | :submit_pair => @lab.submit_clashing_pair()
    :submit(defect) => @lab.submit(defect)
    :withdraw(place) => if not @waiting.is_empty() and not @lab.is_closed() {
      id = @waiting[Int(place) % @waiting.size]
      expect @lab.withdraw(id) is not none
      @remove(id, :withdrawn, @lab.now)
    }
    :request_try(place) => @request_try(place)
    :set_policy(policy) => @lab.set_policy(policy)
    :set_duty(phone, duty) => if @lab.set_duty(phone, duty) { @sick_bay.see_duty(phone, duty) }
    :set_required(model, is_required) => {
      chosen =
        Model.all.filter(other => if other == model { is_required } else { @required.has(other) })
      expect @lab.set_required(model, is_required) == not chosen.is_empty()
      if not chosen.is_empty() { @required = chosen }
    }
    :set_flakiness(phone, percent) => @lab.set_flakiness(phone, percent)
    :set_alarm_limit(limit) => {
      @lab.set_alarm_limit(limit)
      @sick_bay.limit = limit
    }
    :release(phone) => {
      is_quarantined = was_open and @sick_bay.held.has(phone)
      expect @lab.release(phone) == is_quarantined
      if is_quarantined { @sick_bay.see_release(phone) }
    }
  }

  @see_arrivals()
  if was_open { @stop_runs() }
  @compare_books()
}

// The owner picks any change that's out of the line, so some have been withdrawn or tried again.
fn Audit.request_try(edit self, place: u8) {
  if @lab.ledger.removed.is_empty() { return }
  id = @lab.ledger.removed[Int(place) % @lab.ledger.removed.size]
  is_allowed = not @lab.is_closed() and @convicts.any(((convict, _)) => convict == id)
  var log = copy @lab.log
  new_try = @lab.request_try(id)
  if is_allowed {
    @convicts.retain(((convict, _)) => convict != id)
    @enqueue(@serials[id - 1])
    @requested.push(@fates.size)
    log.push(Entry { at: @lab.now, event: :try_requested(id, @fates.size) })
  }

  expect new_try == (if is_allowed { some(@fates.size) } else { none }) and @lab.log == log
}

pub fn Audit.run_until(edit self, minute: Minute) {
  while @lab.now < minute and not @lab.is_closed() { @tick() }
}

pub fn Audit.tick(edit self) {
  (began, logged) = (@lab.now, @lab.log.size)
  @lab.tick()
  entries: List<Entry> = copy @lab.log[logged..]
  for entry in entries.filter(other => other.at == began) { @see_verdict(entry) }
  @see_new_runs(began)
  @see_results()
  for entry in entries.filter(other => other.at != began) { @see_verdict(entry) }
  @see_arrivals()
  @compare_books()
}

fn Audit.see_arrivals(edit self) {
  while @arrived_count < @lab.day.submissions.count(submission => submission.at <= @lab.now) {
    @enqueue(@arrived_count)
    @arrived_count += 1
  }
}

// Each earlier try of the submission has to have been rejected.
fn Audit.enqueue(edit self, serial: Size) {
  for place, other in @serials { expect other != serial or @fates[place].0 is :rejected(_) }
  @fates.push((:waiting, none))
  @serials.push(serial)
  @waiting.push(@fates.size)
}

fn Audit.see_new_runs(edit self, began: Minute) {
  for run in @lab.runs[@runs.size..] {
    stack = @accepted[..run.base] + run.changes
    due = began + run.phone.model.run_minutes
    seen = AuditedRun { id: @runs.size, phone: run.phone, stack, due }
    expect @is_wanted(seen)
    expect not @runs.any(other => other.outcome == :running and other.phone == run.phone)
    @runs.push(seen)
  }
}

// No phone passes a bad stack, and only a flaky one fails a good stack.
fn Audit.see_results(edit self) {
  for id in 0..@runs.size {
    if @runs[id].outcome != :running or @runs[id].due > @lab.now { continue }
    phone = @runs[id].phone
    is_bad =
      @runs[id].stack[@accepted.size..].any(change => @breaks(change, @runs[id].stack, phone.model))
    is_reliable = @lab.day.flakiness[Int(phone)] == 0
    is_pass = not is_bad and (is_reliable or @lab.runs[id].outcome == :passed)
    @runs[id].outcome = if is_pass { :passed } else { :failed }
    @runs[id].is_reliable = is_reliable
    expect @lab.runs[id].is_flake == (not is_bad and not is_pass)
  }
}

fn Audit.see_verdict(edit self, entry: Entry) {
  if not @sequels.is_empty() {
    expect entry.event == @sequels.remove(0)
    return
  }

  match entry.event {
    :accepted(ids) => @see_acceptance(ids, entry.at)
    :rejected(id, _) => @see_rejection(id, entry.at)
    :split(ids) => @see_split(ids)
    else => panic("the log tells of something that had no cause")
  }

  @stop_runs()
}

fn Audit.see_split(self, ids: Stack) {
  failures =
    @runs.filter(run => @counts(run) and run.outcome == :failed and run.stack == @accepted + ids)
  expect failures.size > @lab.policy.retries
}

fn Audit.see_acceptance(edit self, ids: Stack, at: Minute) {
  expect ids == @waiting[..ids.size]
  stack = @accepted + ids
  passes = @runs.filter(run => run.outcome == :passed and run.stack == stack)
  for model in @required {
    expect passes.any(run => run.phone.model == model)
    expect not ids.any(id => @breaks(id, stack, model))
  }

  shown = @lab.ledger.acceptances[@acceptance_count]
  expect shown.passes.sorted_by(pass => pass.run) == passes.map(result_of)
  expect Model.all.filter(model => shown.required.has(model)) == @required

  for run in @runs.filter(run => @counts(run) and run.outcome == :failed) {
    if run.stack.size > stack.size or not @required.has(run.phone.model) { continue }
    @runs[run.id].is_false_alarm = true
    @sick_bay.see_alarm(run.phone)
  }

  for id in ids { @fates[id - 1] = (:accepted(@acceptance_count), at) }
  @acceptance_count += 1
  @accepted = stack
  @waiting.remove_range(0, ids.size)
  @sequels = @sick_bay.see_acceptance()
  for edit run in @runs {
    is_ignored = not @required.has(run.phone.model) or @sick_bay.held.has(run.phone)
    if run.outcome == :failed and is_ignored { run.is_excused = true }
  }

  if not @sequels.is_empty() { @see_new_tries() }
}

fn Audit.see_new_tries(edit self) {
  for (id, witnesses) in replace(edit @convicts, []) {
    if witnesses.count(phone => not @sick_bay.held.has(phone)) >= 2 {
      @convicts.push((id, witnesses))
    } else {
      @enqueue(@serials[id - 1])
      @sequels.push(:tried_after_quarantine(id, @fates.size))
    }
  }
}

// The witnesses have to have failed this very stack, on a required model that never passed it.
fn Audit.see_rejection(edit self, id: ChangeId, at: Minute) {
  stack = @accepted + [id]
  trial = @runs.filter(run => @counts(run) and run.stack == stack)
  witnesses = trial.filter(
    run => @required.has(run.phone.model)
      and not trial.any(other => other.outcome == :passed and other.phone.model == run.phone.model)
  )
  expect Set.of(witnesses.map(run => run.phone)).size >= 2
  expect witnesses.size >= @lab.policy.retries + 2

  // Every stack that counts has this change in it, and none of them has earned its acceptance.
  passes = @runs.filter(run => @counts(run) and run.outcome == :passed)
  expect not passes.any(
    run => @required.all(
      model => passes.any(other => other.stack == run.stack and other.phone.model == model)
    )
  )

  // Only flaky phones can wrong an innocent change.
  expect witnesses.all(run => not run.is_reliable or @breaks(id, stack, run.phone.model))

  shown = @lab.ledger.rejections[@rejection_count]
  expect shown.failures.sorted_by(failure => failure.run) == witnesses.map(result_of)

  @remove(id, :rejected(@rejection_count), at)
  @rejection_count += 1
  @convicts.push((id, Phone.all.filter(phone => witnesses.any(run => run.phone == phone))))
}

fn Audit.remove(edit self, id: ChangeId, fate: Fate, at: Minute) {
  @fates[id - 1] = (fate, at)
  @waiting.retain(other => other != id)
  for edit run in @runs {
    if run.outcome != :stopped and run.voided_by is none and run.stack.has(id) {
      run.voided_by = id
    }
  }
}

fn Audit.stop_runs(edit self) {
  for id in 0..@runs.size {
    if @runs[id].outcome == :running and not @is_wanted(@runs[id]) { @runs[id].outcome = :stopped }
  }
}

fn Audit.compare_books(self) {
  ledger = @lab.ledger
  expect ledger.line == @accepted + @waiting and ledger.accepted_count == @accepted.size
  expect Model.all.filter(model => ledger.required.has(model)) == @required
  expect ledger.acceptances.size == @acceptance_count and ledger.rejections.size == @rejection_count
  expect ledger.results.sorted_by(kept => kept.run)
    == @runs.filter(run => @counts(run)).map(result_of)
  expect @lab.changes.map(change => (change.fate, change.left_at)) == @fates
  for run in @runs {
    expect @lab.runs[run.id].outcome == run.outcome and @lab.runs[run.id].voided_by == run.voided_by
    expect @lab.runs[run.id].is_false_alarm == run.is_false_alarm
    expect not (run.is_false_alarm and run.is_reliable)
  }

  expect @sequels.is_empty() and @lab.changes.map(change => change.serial) == @serials
  expect @lab.changes.filter(change => change.is_requested).map(change => change.id) == @requested
  @sick_bay.compare_books(@lab)
}

// Works out the figures and the chart of changes waiting, submission by submission.
pub fn Audit.compare_figures(self) {
  var rejected = 0, innocents = 0, waits = List<Int>()
  var lengths = List.filled(@lab.now - clock.opening + 1, 0)
  for serial in 0..@arrived_count {
    var tries = List<ChangeId>()
    for place, other in @serials {
      if other == serial { tries.push(place + 1) }
    }

    // If a new try was withdrawn, the one before it counts.
    if tries.size > 1 and @fates[tries[tries.size - 1] - 1].0 == :withdrawn { _ = tries.pop() }
    id = tries[tries.size - 1]
    (fate, left_at) = @fates[id - 1]
    for minute in @lab.day.submissions[serial].at..(left_at else (@lab.now + 1)) {
      lengths[minute - clock.opening] += 1
    }

    if fate != :withdrawn {
      waits.push((left_at else @lab.now) - @lab.day.submissions[serial].at)
    }

    if fate is not :rejected(_) { continue }
    rejected += 1
    stack = @accepted.filter(other => other < id) + [id]
    if not Model.all.any(model => @breaks(id, stack, model)) { innocents += 1 }
  }

  figures = Score.of(@lab)
  expect (figures.rejected, figures.innocents) == (rejected, innocents)
  expect figures.accepted + figures.rejected + figures.waiting == waits.size
  expect figures.submitted == @arrived_count
  expect figures.new_tries == @fates.size - @arrived_count
  expect figures.longest_wait == (waits.max() else 0)
  expect 2 * (figures.average_wait * waits.size - waits.sum()).abs() <= waits.size
  expect score.queue_lengths(@lab) == lengths
}

fn Audit.is_wanted(self, run: AuditedRun) -> Bool {
  line = @accepted + @waiting
  @sick_bay.duty(run.phone) != :drawer
    and @required.has(run.phone.model)
    and @accepted.size < run.stack.size <= line.size
    and run.stack == line[..run.stack.size]
}

fn Audit.counts(self, run: AuditedRun) -> Bool {
  run.stack.size > @accepted.size
    and run.outcome is :passed | :failed
    and run.voided_by is none
    and not run.is_excused
}

// Whether this change makes the stack fail on this model.
fn Audit.breaks(self, id: ChangeId, stack: Stack, model: Model) -> Bool {
  defect = @defect_of(id)
  match defect {
    :sound => false
    :broken => true
    :broken_on(target) => target == model
    :clash(_) => stack.any(other => other < id and @defect_of(other) == defect)
  }
}

fn Audit.defect_of(self, id: ChangeId) -> Defect { @lab.day.submissions[@serials[id - 1]].defect }

fn result_of(run: AuditedRun) -> Result {
  Result { run: run.id, phone: run.phone, stack: run.stack, is_pass: run.outcome == :passed }
}
