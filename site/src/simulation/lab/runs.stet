// Giving the phones work, hearing their results, and stopping or voiding their runs.
part of lab

// A phone that's kept for the front batch chooses first, which leaves the others free for the rest.
fn Lab.dispatch(edit self) {
  idle = @turns.filter(phone => not @active.any(busy => busy.phone == phone))
  duties = Phone.all.map(phone => @effective_duty(phone))
  for phone in idle.sorted_by(phone => duties[Int(phone)] != :front_only) {
    jobs = @active.map(busy => Job { height: busy.stack.size, model: busy.phone.model })
    if @plan.find_work(phone, jobs, @ledger, duties, @policy) is some(height) {
      @start_run(phone, height)
    }
  }
}

fn Lab.start_run(edit self, phone: Phone, height: Size) {
  proved require not @quarantine.has(phone)

  (id, base) = (@runs.size, @ledger.accepted_count)
  end = @now + phone.model.run_minutes
  @runs.push(Run { id, phone, base, changes: @ledger.line[base..height], start: @now, end })
  @active.push(Active { run: id, phone, stack: @ledger.line[..height] })
  @turns.retain(other => other != phone)
  @turns.push(phone)
}

fn Lab.collect_results(edit self) {
  while @active.find_where(busy => @runs[busy.run].end <= @now) is some(place) {
    @finish_run(place)
  }
}

fn Lab.finish_run(edit self, place: Size) {
  Active { run, phone, stack } = @active.remove(place)
  is_broken = truth.breaks(stack, @ledger.accepted_count, phone.model, @changes)
  is_flake = not is_broken and @rng.below(100) < @day.flakiness[Int(phone)]
  is_pass = not is_broken and not is_flake
  @runs[run].outcome = if is_pass { :passed } else { :failed }
  @runs[run].is_flake = is_flake
  if not @ledger.record(Result { run, phone, stack, is_pass }) {
    panic("a stale run wasn't stopped")
  }
}

fn Lab.stop_pointless_runs(edit self) {
  for place in reverse 0..@active.size {
    if not @is_wanted(@active[place]) { @stop_run(place) }
  }
}

fn Lab.is_wanted(self, busy: Active) -> Bool {
  @effective_duty(busy.phone) != :drawer
    and @ledger.required.has(busy.phone.model)
    and @ledger.is_current(busy.stack)
}

fn Lab.stop_run(edit self, place: Size) {
  run = @active.remove(place).run
  @runs[run].outcome = :stopped
  @runs[run].end = @now
}

// Marks the runs that included a removed change, and returns how many that wasted.
fn void_runs(edit runs: [Run], removed: ChangeId) -> Int {
  var wasted = 0
  for edit run in runs {
    if run.voided_by is not none or run.outcome == :stopped or not run.changes.has(removed) {
      continue
    }

    run.voided_by = removed
    if run.is_wasted() { wasted += 1 }
  }

  wasted
}
