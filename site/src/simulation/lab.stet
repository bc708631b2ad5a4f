// The simulated lab. Each minute, phones report, verdicts are reached, changes arrive, and idle
// phones are given work. This file has its state, its claims and its clock, and each job has a part
// in lab/. Write whatever changes a Lab as a method, since the "every method" claims cover those in
// any part, and no plain function.
import random { Rng }
import ../rules/evidence { ChangeId, Result, Stack }
import ../rules/ledger { Ledger }
import ../rules/phones { Model, Phone }
import ../rules/plan { Job, Plan, Policy }
import ../rules/quarantine { Limit, Quarantine }
import ../rules/shelf { Duty, Shelf }
import ./changes { Defect, Submission, invent }
import ./clock { Minute }
import ./day { Day, Percent }
import ./records { Change, Choice, Entry, Event, Move, Outcome, Run }
import ./replay { Script }
import ./setup { Setting, Setup }
import ./truth

part lab/owner, lab/runs, lab/verdicts, lab/suspects, lab/tries, lab/replaying

// A run that a phone is in the middle of, with the exact stack that was installed on it.
pub data Active { run: Size, phone: Phone, stack: Stack }

pub type Lab {
  pub readonly day: Day,
  pub readonly policy: Policy,
  pub readonly shelf: Shelf,
  // This is "Quarantine after", and none is "Never".
  pub readonly alarm_limit: Limit?,
  pub readonly quarantine: Quarantine = Quarantine(),
  pub readonly now: Minute = clock.opening,
  pub readonly ledger: Ledger,
  pub readonly plan: Plan = Plan(),
  pub readonly changes: List<Change> = [],
  pub readonly runs: List<Run> = [],
  pub readonly active: List<Active> = [],
  pub readonly log: List<Entry> = [],
  // The closing report replays the day from these four, so none of them changes after closing.
  pub readonly opening_setup: Setup,
  pub readonly opening_flakiness: List<Percent>,
  pub readonly last_played_policy: Policy,
  pub readonly moves: List<Move> = [],
  // The phones take turns, so the one that started a run most recently is last.
  turns: List<Phone> = Phone.all,
  arrived_count: Size = 0,
  // In a replay, the submissions that were made by hand, and whose moves have yet to be repeated.
  deferred: List<Size> = [],
  rng: Rng,
}
  // ---- Changes and verdicts ----
  // The page draws from these records, so there's one for each change, and it tells the truth.
  claim @changes.size == @ledger.next_id - 1
  claim every place, change in @changes {
    change.id == place + 1 and has_true_fate(change, @ledger)
  }
  // No verdict is taken back, and a new acceptance is on the models that the owner required.
  claim every method {
    @ledger.acceptances.starts_with(old @ledger.acceptances)
      and @ledger.rejections.starts_with(old @ledger.rejections)
      and every made in @ledger.acceptances[old @ledger.acceptances.size..] {
        made.required == old @ledger.required
      }
  }
  // A removal or an acceptance that ended a result is never undone.
  claim every method {
    @ledger.removed.starts_with(old @ledger.removed)
      and @ledger.accepted_count >= old @ledger.accepted_count
  }

  // ---- Runs and results ----
  // The ledger holds nothing but what the phones really reported, in runs that are on record.
  claim every cited: Result {
    not is_evidence(cited, @ledger) or is_on_record(cited, @runs, @ledger)
  }
  // Each phone that's busy has a run of its own on record, which is still running.
  claim every busy in @active { is_under_way(busy, @runs, @ledger) }
  claim every later in 0..@active.size {
    every earlier in 0..later { @active[earlier].run != @active[later].run }
  }
  // The record of runs shows what a removal voided: every run that included the change, unless it
  // had been stopped, and no other.
  claim every run in @runs {
    match run.voided_by {
      some(id) => run.changes.has(id) and @ledger.removed.has(id)
      none => run.outcome == :stopped or every id in run.changes { not @ledger.removed.has(id) }
    }
  }
  // No run is dropped from the record, and one that's over keeps its outcome. So a run can't escape
  // being voided by passing for one that was stopped.
  claim every method {
    @runs.size >= old @runs.size
      and every id, run in old @runs { run.outcome == :running or @runs[id].outcome == run.outcome }
  }
  // A result goes on counting until one of its changes is removed or all of them are accepted. The
  // exceptions are a failure on a model that an acceptance didn't require, and a failure of a phone
  // that's being quarantined.
  claim every method {
    every kept in old @ledger.results {
      @ledger.results.has(kept)
        or (any change in @ledger.removed { kept.stack.has(change) })
        or kept.stack.size <= @ledger.accepted_count
        or (@ledger.accepted_count > old @ledger.accepted_count
          and not kept.is_pass
          and not (old @ledger.required).has(kept.phone.model))
        or (not kept.is_pass
          and @quarantine.has(kept.phone)
          and not old @quarantine.has(kept.phone))
    }
  }

  // ---- Quarantine ----
  // A phone in quarantine runs nothing, and the ledger, from which every split and rejection is
  // decided, has none of its failures.
  claim every busy in @active { not @quarantine.has(busy.phone) }
  claim every kept in @ledger.results { kept.is_pass or not @quarantine.has(kept.phone) }
  // Only the owner can leave a model with fewer than two working phones, if it had them, or let a
  // phone out of quarantine.
  claim every method except [set_duty, release] {
    every model: Model { @working(model).size >= min(old @working(model).size, 2) }
  }
  claim every method except [release] {
    every phone: Phone { @quarantine.has(phone) or not old @quarantine.has(phone) }
  }

  // ---- New tries ----
  // Every try of a submission but its latest was rejected. So no two are waiting or accepted, and
  // none follows a withdrawal.
  claim every change in @changes { change.serial < @arrived_count }
  claim every later in 0..@changes.size {
    every earlier in 0..later {
      @changes[earlier].serial != @changes[later].serial
        or (@changes[earlier].fate is :rejected(_) and @changes[earlier].next_try is not none)
    }
  }
  // The figures count a try or the one that it points to, so those have to be of one submission.
  // Each link between tries has its twin, going the other way.
  claim every change in @changes {
    if change.next_try is some(id) {
      change.id < id <= @changes.size
        and @changes[id - 1].serial == change.serial
        and @changes[id - 1].submission == change.submission
        and @changes[id - 1].previous_try == change.id
    }
  }
  claim every change in @changes {
    if change.previous_try is some(id) {
      1 <= id < change.id and @changes[id - 1].next_try == change.id
    }
  }
  // A rejection gives one new try at most, and none once its submission has been withdrawn, even if
  // that found nothing to take in a replay.
  claim every method {
    @changes.size >= old @changes.size and every place, change in old @changes {
      @changes[place].serial == change.serial
        and (@changes[place].next_try == change.next_try
          or (change.next_try is none
            and every move in old @moves { move.choice != :withdraw(change.serial) }))
    }
  }
  // The lab makes a new try by itself only when it has just quarantined a phone, and never passes
  // one off as the owner's.
  claim every method except [request_try, revisit_rejections, enqueue_new_try] {
    (any phone: Phone { @quarantine.has(phone) and not old @quarantine.has(phone) })
      or every place, change in old @changes { @changes[place].next_try == change.next_try }
  }
  claim every method except [request_try] {
    every place, change in @changes {
      change.is_requested == (place < old @changes.size and old @changes[place].is_requested)
    }
  }

  // ---- The owner's settings and moves ----
  // The lab never changes the owner's settings by itself.
  claim every method except [set_required] { @ledger.required == old @ledger.required }
  claim every method except [set_policy] { @policy == old @policy }
  claim every method except [set_alarm_limit] { @alarm_limit == old @alarm_limit }
  claim every method except [set_duty] { identical(@shelf, old @shelf) }
  // While the lab is open, no setting changes and nothing is submitted without a move to show for
  // it. No move is forgotten.
  claim every pub method {
    old @is_closed()
      or @moves.size > old @moves.size
      or (@day == old @day
        and @policy == old @policy
        and @alarm_limit == old @alarm_limit
        and identical(@shelf, old @shelf)
        and @ledger.required == old @ledger.required)
  }
  claim every method { @moves.starts_with(old @moves) }

  // ---- A closed day ----
  // Once the lab has closed, it stays closed, and all that the day is scored on is final.
  claim every pub method {
    if old @is_closed() {
      @is_closed()
        and @now == old @now
        and @changes == old @changes
        and @runs == old @runs
        and @log == old @log
        and @ledger.line == old @ledger.line
        and @ledger.acceptances == old @ledger.acceptances
        and @ledger.rejections == old @ledger.rejections
        and @ledger.accepted_count == old @ledger.accepted_count
    }
  }
  // So is the day that its report replays, whatever is then set for the next one.
  claim every pub method {
    if old @is_closed() { Script.as_played(self) == Script.as_played(old self) }
  }

// An accepted or a rejected change also points to its own evidence.
spec fn has_true_fate(change: Change, ledger: Ledger) -> Bool {
  (change.left_at is none) == (change.fate == :waiting) and match change.fate {
    :waiting => ledger.waiting().has(change.id)
    :accepted(index) =>
      ledger.acceptances.get(index) is some(made) and made.stack[made.first..].has(change.id)
    :rejected(index) =>
      ledger.rejections.get(index) is some(made) and made.stack.last() == change.id
    :withdrawn => ledger.removed.has(change.id)
      and every made in ledger.rejections { made.stack.last() != change.id }
  }
}

// Whether the result still counts, or a verdict rests on it.
spec fn is_evidence(cited: Result, ledger: Ledger) -> Bool {
  ledger.results.has(cited)
    or (any made in ledger.acceptances { made.passes.has(cited) })
    or (any made in ledger.rejections { made.failures.has(cited) })
}

spec fn is_on_record(cited: Result, runs: [Run], ledger: Ledger) -> Bool {
  runs.get(cited.run) is some(run)
    and is_run_of(run, cited.phone, cited.stack, ledger)
    and run.outcome == if cited.is_pass { :passed } else { :failed }
}

spec fn is_under_way(busy: Active, runs: [Run], ledger: Ledger) -> Bool {
  runs.get(busy.run) is some(run)
    and is_run_of(run, busy.phone, busy.stack, ledger)
    and run.outcome == :running
}

spec fn is_run_of(run: Run, phone: Phone, stack: Stack, ledger: Ledger) -> Bool {
  run.phone == phone
    and run.base <= ledger.accepted_count
    and stack == ledger.line[..run.base] + run.changes
}

pub fn Lab.new(take day: Day, policy: Policy = Policy {}, setup: Setup = Setup {}) -> Lab {
  claim result.ledger.required == setup.required
  claim every phone: Phone { not result.quarantine.has(phone) }

  var lab = Lab {
    rng: random.stream(day.seed, 1),
    opening_setup: setup,
    opening_flakiness: day.flakiness,
    last_played_policy: policy,
    day,
    policy,
    shelf: setup.shelf,
    alarm_limit: setup.alarm_limit,
    ledger: Ledger(required: setup.required),
  }

  lab.admit_arrivals()
  lab
}

pub fn Lab.change(self, id: ChangeId) -> read Change { @changes[id - 1] }

// The duty that the phone works by now, which differs from the shelf's in quarantine or standing
// in.
pub fn Lab.effective_duty(self, phone: Phone) -> Duty { @quarantine.effective_duty(phone, @shelf) }

pub fn Lab.working(self, model: Model) -> List<Phone> { @quarantine.working(model, @shelf) }

// The lab works on after the last submission until its queue is empty, but not past midnight. In a
// replay, the last one may have been made by hand after hours.
pub fn Lab.is_closed(self) -> Bool {
  has_all = @now >= clock.last_submission and @arrived_count == @day.submissions.size
  @now >= clock.midnight or (has_all and @ledger.waiting().is_empty())
}

// Whether leaving the day now would lose something that the owner has done in it.
pub fn Lab.is_being_played(self) -> Bool { not @is_closed() and not @moves.is_empty() }

// The lab acts on the owner's settings as a minute begins, so those that are changed while the
// clock is stopped take effect together.
pub fn Lab.tick(edit self) {
  claim @moves == old @moves

  if @is_closed() { return }
  @reach_verdicts()
  @dispatch()
  @now += 1
  @collect_results()
  @reach_verdicts()

  // What's submitted by hand joins the queue behind quarantine's new tries. When the day is played
  // again it's one of the arrivals, so they have to come last too.
  @admit_arrivals()
}

pub fn Lab.run_until(edit self, minute: Minute) {
  while @now < minute and not @is_closed() { @tick() }
}

fn Lab.admit_arrivals(edit self) {
  while @day.submissions.get(@arrived_count) is some(next) and next.at <= @now {
    if @deferred.has(@arrived_count) { return }
    @enqueue(copy next)
  }
}

fn Lab.enqueue(edit self, take submission: Submission) {
  @changes.push(Change { id: @ledger.submit(), submission, serial: @arrived_count })
  @arrived_count += 1
}

fn Lab.note(edit self, take event: Event) { @log.push(Entry { at: @now, event }) }
