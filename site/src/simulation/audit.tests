// An auditor follows a lab minute by minute, and keeps separate books. They're made from the
// owner's actions, the record of runs and the log, and use none of the ledger's or the plan's code.
import ../rules/evidence { ChangeId, Result, Stack }
import ../rules/phones { Model, Phone }
import ../rules/plan { Policy }
import ../rules/shelf { Duty }
import ./changes { Defect }
import ./clock { Minute }
import ./day { Day, Percent }
import ./lab { Lab }
import ./records { Entry, Fate, Outcome }

// These are the things that an owner can do, in any order.
pub type Step =
  | wait(minutes: u8)
  | submit(Defect)
  | submit_pair
  | withdraw(place: u8)
  | set_policy(Policy)
  | assign(Phone, Duty)
  | set_required(Model, Bool)
  | set_flakiness(Phone, Percent)

data AuditedRun {
  id: Size,
  phone: Phone,
  stack: Stack,
  due: Minute,
  outcome: Outcome = :running,
  is_reliable: Bool = false,
  voided_by: ChangeId? = none,
  // It failed, and then changes under it were accepted without its model.
  is_excused: Bool = false,
}

pub type Audit {
  pub readonly lab: Lab,
  required: List<Model> = Model.all,
  accepted: Stack = [],
  waiting: Stack = [],
  // Each change's fate, and when it left the queue.
  fates: List<(Fate, Minute?)> = [],
  acceptance_count: Size = 0,
  rejection_count: Size = 0,
  runs: List<AuditedRun> = [],
}

pub fn Audit.new(day: Day, policy: Policy = Policy {}) -> Audit {
  var audit = Audit { lab: Lab(day, policy: policy) }
  audit.see_arrivals()
  audit
}

pub fn Audit.take_step(edit self, step: Step) {
  was_open = not @lab.is_closed()
  match step {
    :wait(minutes) => @run_until(@lab.now + Int(minutes) % 30)
    :submit(:clash(_)) | :submit_pair => @lab.submit_clashing_pair()
    :submit(defect) => @lab.submit(defect)
    :withdraw(place) => if not @waiting.is_empty() and not @lab.is_closed() {
      id = @waiting[Int(place) % @waiting.size]
      expect @lab.withdraw(id) is not none
      @remove(id, :withdrawn, @lab.now)
    }
    :set_policy(policy) => @lab.set_policy(policy)
    :assign(phone, duty) => _ = @lab.assign(phone, duty)
    :set_required(model, is_required) => {
      chosen =
        Model.all.filter(other => if other == model { is_required } else { @required.has(other) })
      expect @lab.set_required(model, is_required) == not chosen.is_empty()
      if not chosen.is_empty() { @required = chosen }
    }
    :set_flakiness(phone, percent) => @lab.set_flakiness(phone, percent)
  }

  @see_arrivals()
  if was_open { @stop_runs() }
  @compare_books()
}

pub fn Audit.run_until(edit self, minute: Minute) {
  while @lab.now < minute and not @lab.is_closed() { @tick() }
}

pub fn Audit.tick(edit self) {
  (began, logged) = (@lab.now, @lab.log.size)
  @lab.tick()
  entries: List<Entry> = copy @lab.log[logged..]
  for entry in entries.filter(other => other.at == began) { @see_verdict(entry) }
  @see_new_runs(began)
  @see_arrivals()
  @see_results()
  for entry in entries.filter(other => other.at != began) { @see_verdict(entry) }
  @compare_books()
}

fn Audit.see_arrivals(edit self) {
  while @fates.size < @lab.day.submissions.count(submission => submission.at <= @lab.now) {
    @fates.push((:waiting, none))
    @waiting.push(@fates.size)
  }
}

fn Audit.see_new_runs(edit self, began: Minute) {
  for run in @lab.runs[@runs.size..] {
    stack = @accepted[..run.base] + run.changes
    due = began + run.phone.model.run_minutes
    seen = AuditedRun { id: @runs.size, phone: run.phone, stack, due }
    expect @is_wanted(seen)
    expect not @runs.any(other => other.outcome == :running and other.phone == run.phone)
    @runs.push(seen)
  }
}

// No phone passes a bad stack, and only a flaky one fails a good stack.
fn Audit.see_results(edit self) {
  for id in 0..@runs.size {
    if @runs[id].outcome != :running or @runs[id].due > @lab.now { continue }
    phone = @runs[id].phone
    is_bad =
      @runs[id].stack[@accepted.size..].any(change => @breaks(change, @runs[id].stack, phone.model))
    is_reliable = @lab.day.flakiness[Int(phone)] == 0
    is_pass = not is_bad and (is_reliable or @lab.runs[id].outcome == :passed)
    @runs[id].outcome = if is_pass { :passed } else { :failed }
    @runs[id].is_reliable = is_reliable
    expect @lab.runs[id].is_flake == (not is_bad and not is_pass)
  }
}

fn Audit.see_verdict(edit self, entry: Entry) {
  match entry.event {
    :accepted(ids) => @see_acceptance(ids, entry.at)
    :rejected(id, _) => @see_rejection(id, entry.at)
    else => expect entry.event is :split(_)
  }

  @stop_runs()
}

fn Audit.see_acceptance(edit self, ids: Stack, at: Minute) {
  expect ids == @waiting[..ids.size]
  stack = @accepted + ids
  passes = @runs.filter(run => run.outcome == :passed and run.stack == stack)
  for model in @required {
    expect passes.any(run => run.phone.model == model)
    expect not ids.any(id => @breaks(id, stack, model))
  }

  shown = @lab.ledger.acceptances[@acceptance_count]
  expect shown.passes.sorted_by(pass => pass.run) == passes.map(result_of)
  expect Model.all.filter(model => shown.required.has(model)) == @required

  for id in ids { @fates[id - 1] = (:accepted(@acceptance_count), at) }
  @acceptance_count += 1
  @accepted = stack
  @waiting.remove_range(0, ids.size)
  for edit run in @runs {
    if run.outcome == :failed and not @required.has(run.phone.model) { run.is_excused = true }
  }
}

// The witnesses have to have failed this very stack, on a required model that never passed it.
fn Audit.see_rejection(edit self, id: ChangeId, at: Minute) {
  stack = @accepted + [id]
  trial = @runs.filter(run => @counts(run) and run.stack == stack)
  witnesses = trial.filter(
    run => @required.has(run.phone.model)
      and not trial.any(other => other.outcome == :passed and other.phone.model == run.phone.model)
  )
  expect Set.of(witnesses.map(run => run.phone)).size >= 2
  expect witnesses.size >= @lab.policy.retries + 2

  // Every stack that counts has this change in it, and none of them has earned its acceptance.
  passes = @runs.filter(run => @counts(run) and run.outcome == :passed)
  expect not passes.any(
    run => @required.all(
      model => passes.any(other => other.stack == run.stack and other.phone.model == model)
    )
  )

  // Only flaky phones can wrong an innocent change.
  expect witnesses.all(run => not run.is_reliable or @breaks(id, stack, run.phone.model))

  shown = @lab.ledger.rejections[@rejection_count]
  expect shown.failures.sorted_by(failure => failure.run) == witnesses.map(result_of)

  @remove(id, :rejected(@rejection_count), at)
  @rejection_count += 1
}

fn Audit.remove(edit self, id: ChangeId, fate: Fate, at: Minute) {
  @fates[id - 1] = (fate, at)
  @waiting.retain(other => other != id)
  for edit run in @runs {
    if run.outcome != :stopped and run.voided_by is none and run.stack.has(id) {
      run.voided_by = id
    }
  }
}

fn Audit.stop_runs(edit self) {
  for id in 0..@runs.size {
    if @runs[id].outcome == :running and not @is_wanted(@runs[id]) { @runs[id].outcome = :stopped }
  }
}

fn Audit.compare_books(self) {
  ledger = @lab.ledger
  expect ledger.line == @accepted + @waiting and ledger.accepted_count == @accepted.size
  expect Model.all.filter(model => ledger.required.has(model)) == @required
  expect ledger.acceptances.size == @acceptance_count and ledger.rejections.size == @rejection_count
  expect ledger.results.sorted_by(kept => kept.run)
    == @runs.filter(run => @counts(run)).map(result_of)
  expect @lab.changes.map(change => (change.fate, change.left_at)) == @fates
  for run in @runs {
    expect @lab.runs[run.id].outcome == run.outcome and @lab.runs[run.id].voided_by == run.voided_by
    expect not (@lab.runs[run.id].is_false_alarm and run.is_reliable)
  }
}

fn Audit.is_wanted(self, run: AuditedRun) -> Bool {
  line = @accepted + @waiting
  @lab.shelf.duty(run.phone) != :drawer
    and @required.has(run.phone.model)
    and @accepted.size < run.stack.size <= line.size
    and run.stack == line[..run.stack.size]
}

fn Audit.counts(self, run: AuditedRun) -> Bool {
  run.stack.size > @accepted.size
    and run.outcome is :passed | :failed
    and run.voided_by is none
    and not run.is_excused
}

// Whether this change makes the stack fail on this model.
fn Audit.breaks(self, id: ChangeId, stack: Stack, model: Model) -> Bool {
  defect = @lab.day.submissions[id - 1].defect
  match defect {
    :sound => false
    :broken => true
    :broken_on(target) => target == model
    :clash(_) => stack.any(other => other < id and @lab.day.submissions[other - 1].defect == defect)
  }
}

fn result_of(run: AuditedRun) -> Result {
  Result { run: run.id, phone: run.phone, stack: run.stack, is_pass: run.outcome == :passed }
}
