// The simulated lab. Each minute, changes arrive, phones report, verdicts are reached, and idle
// phones are given work.
import random { Rng }
import ../rules/evidence { ChangeId, Result, Stack }
import ../rules/ledger { Ledger }
import ../rules/phones { Phone }
import ../rules/plan { Job, Plan, Policy }
import ../rules/shelf { Shelf }
import ./changes { Submission }
import ./clock { Minute }
import ./day { Day }
import ./records { Change, Entry, Event, Fate, Outcome, Run }
import ./truth

// A run that a phone is in the middle of, with the exact stack that was installed on it.
pub data Active { run: Size, phone: Phone, stack: Stack }

pub type Lab {
  pub readonly day: Day,
  pub readonly policy: Policy,
  pub readonly shelf: Shelf,
  pub readonly now: Minute = clock.opening,
  pub readonly ledger: Ledger = Ledger(),
  pub readonly plan: Plan = Plan(),
  pub readonly changes: List<Change> = [],
  pub readonly runs: List<Run> = [],
  pub readonly active: List<Active> = [],
  pub readonly log: List<Entry> = [],
  // The phones take turns, so the one that started a run most recently is last.
  turns: List<Phone> = Phone.all,
  arrived_count: Size = 0,
  rng: Rng,
}

pub fn Lab.new(take day: Day, policy: Policy = Policy {}, shelf: Shelf = Shelf()) -> Lab {
  var lab = Lab { rng: random.stream(day.seed, 1), day, policy, shelf }
  lab.admit_arrivals()
  lab
}

pub fn Lab.change(self, id: ChangeId) -> read Change { @changes[id - 1] }

// The lab works on after the last submission until its queue is empty, but not past midnight.
pub fn Lab.is_closed(self) -> Bool {
  @now >= clock.midnight or (@now >= clock.last_submission and @ledger.waiting().is_empty())
}

// Work is handed out as a minute begins, so whatever the owner sets up while the clock is stopped
// takes effect together.
pub fn Lab.tick(edit self) {
  if @is_closed() { return }
  @dispatch()
  @now += 1
  @admit_arrivals()
  @collect_results()
  @reach_verdicts()
}

pub fn Lab.run_until(edit self, minute: Minute) {
  while @now < minute and not @is_closed() { @tick() }
}

fn Lab.admit_arrivals(edit self) {
  while @day.submissions.get(@arrived_count) is some(next) and next.at <= @now {
    @enqueue(copy next)
    @arrived_count += 1
  }
}

fn Lab.enqueue(edit self, take submission: Submission) {
  @changes.push(Change { id: @ledger.submit(), submission })
}

// A phone that's kept for the front batch chooses first, which leaves the others free for the rest.
fn Lab.dispatch(edit self) {
  idle = @turns.filter(phone => not @active.any(busy => busy.phone == phone))
  for phone in idle.sorted_by(phone => @shelf.duty(phone) != :front_only) {
    jobs = @active.map(busy => Job { height: busy.stack.size, model: busy.phone.model })
    if @plan.find_work(phone, jobs, @ledger, @shelf, @policy) is some(height) {
      @start_run(phone, height)
    }
  }
}

fn Lab.start_run(edit self, phone: Phone, height: Size) {
  (id, base) = (@runs.size, @ledger.accepted_count)
  end = @now + phone.model.run_minutes
  @runs.push(Run { id, phone, base, changes: @ledger.line[base..height], start: @now, end })
  @active.push(Active { run: id, phone, stack: @ledger.line[..height] })
  @turns.retain(other => other != phone)
  @turns.push(phone)
}

fn Lab.collect_results(edit self) {
  finished = @active.filter(busy => @runs[busy.run].end <= @now)
  @active.retain(busy => @runs[busy.run].end > @now)
  for Active { run, phone, stack } in take finished {
    is_broken = truth.breaks(stack, @ledger.accepted_count, phone.model, @changes)
    is_flake = not is_broken and @rng.below(100) < @day.flakiness[Int(phone)]
    is_pass = not is_broken and not is_flake
    @runs[run].outcome = if is_pass { :passed } else { :failed }
    @runs[run].is_flake = is_flake
    if not @ledger.record(Result { run, phone, stack, is_pass }) {
      panic("a stale run wasn't stopped")
    }
  }
}

fn Lab.reach_verdicts(edit self) {
  while @plan.next_verdict(@ledger, @policy) is some(verdict) {
    match verdict {
      :accept(height) => @accept(height)
      :reject_front => @reject_front()
      :split_front => @split_front()
    }
  }
}

fn Lab.accept(edit self, height: Size) {
  accepted: List<ChangeId> = @ledger.line[@ledger.accepted_count..height]
  alarms = @ledger.results.filter(
    kept => not kept.is_pass
      and kept.stack.size <= height
      and @ledger.required.has(kept.phone.model)
  )
  if not @ledger.accept(height) { panic("the plan proposed a stack that hasn't passed") }

  for alarm in alarms { @runs[alarm.run].is_false_alarm = true }
  for id in accepted { @settle(id, :accepted(@ledger.acceptances.size - 1)) }
  @plan.drop_accepted(height)
  @stop_pointless_runs()
  @note(:accepted(accepted))
}

fn Lab.split_front(edit self) {
  front = @plan.batches[0]
  @note(:split(@ledger.line[front.first..front.height]))
  @plan.split_front()
}

fn Lab.reject_front(edit self) {
  id = @ledger.waiting()[0]
  if not @ledger.reject_front() { panic("the plan proposed a rejection without the evidence") }

  rejection = @ledger.rejections.size - 1
  for failure in @ledger.rejections[rejection].failures { @runs[failure.run].is_conviction = true }
  @settle(id, :rejected(rejection))
  @plan.drop_from(@ledger.accepted_count)
  @note(:rejected(id, @void_runs(id)))
}

fn Lab.settle(edit self, id: ChangeId, fate: Fate) {
  @changes[id - 1].fate = fate
  @changes[id - 1].left_at = @now
}

// Marks the runs that included a removed change, and returns how many that wasted.
fn Lab.void_runs(edit self, removed: ChangeId) -> Int {
  var wasted = 0
  for edit run in @runs {
    if run.voided_by is not none or run.outcome == :stopped or not run.changes.has(removed) {
      continue
    }

    run.voided_by = removed
    if run.is_wasted() { wasted += 1 }
  }

  @stop_pointless_runs()
  wasted
}

fn Lab.stop_pointless_runs(edit self) {
  for busy in @active {
    if @ledger.is_current(busy.stack) { continue }
    @runs[busy.run].outcome = :stopped
    @runs[busy.run].end = @now
  }

  @active.retain(busy => @runs[busy.run].outcome == :running)
}

fn Lab.note(edit self, take event: Event) { @log.push(Entry { at: @now, event }) }
