// The simulated lab. Each minute, phones report, verdicts are reached, changes arrive, and idle
// phones are given work.
import random { Rng }
import ../rules/evidence { ChangeId, Result, Stack }
import ../rules/ledger { Ledger }
import ../rules/phones { Model, Phone }
import ../rules/plan { Job, Plan, Policy }
import ../rules/quarantine { Limit, Quarantine }
import ../rules/shelf { Duty, Shelf }
import ./changes { Defect, Submission, invent }
import ./clock { Minute }
import ./day { Day, Percent }
import ./records { Change, Choice, Entry, Event, Move, Opening, Outcome, Run }
import ./replay { Script }
import ./truth

// Changes of policy that are this close together count as one.
const drag_minutes = 5

// A run that a phone is in the middle of, with the exact stack that was installed on it.
pub data Active { run: Size, phone: Phone, stack: Stack }

pub type Lab {
  pub readonly day: Day,
  pub readonly policy: Policy,
  pub readonly shelf: Shelf,
  // This is "Quarantine after", and none is "Never".
  pub readonly alarm_limit: Limit?,
  pub readonly quarantine: Quarantine = Quarantine(),
  pub readonly now: Minute = clock.opening,
  pub readonly ledger: Ledger,
  pub readonly plan: Plan = Plan(),
  pub readonly changes: List<Change> = [],
  pub readonly runs: List<Run> = [],
  pub readonly active: List<Active> = [],
  pub readonly log: List<Entry> = [],
  pub readonly opening: Opening,
  pub readonly moves: List<Move> = [],
  // The phones take turns, so the one that started a run most recently is last.
  turns: List<Phone> = Phone.all,
  arrived_count: Size = 0,
  // In a replay, the submissions that were made by hand, and whose moves have yet to be repeated.
  deferred: List<Size> = [],
  rng: Rng,
}
  // The page draws from these records, so there's one for each change, and it tells the truth.
  claim @changes.size == @ledger.next_id - 1
  claim every place, change in @changes {
    change.id == place + 1 and has_true_fate(change, @ledger)
  }
  // The ledger holds nothing but what the phones really reported, in runs that are on record.
  claim every cited: Result {
    not is_held(cited, @ledger) or is_on_record(cited, @runs, @ledger)
  }
  claim every busy in @active { is_under_way(busy, @runs, @ledger) }
  claim every later in 0..@active.size {
    every earlier in 0..later { @active[earlier].run != @active[later].run }
  }
  // The record of runs shows what a removal voided: every run that included the change, unless it
  // had been stopped, and no other.
  claim every run in @runs {
    match run.voided_by {
      some(id) => run.changes.has(id) and @ledger.removed.has(id)
      none => run.outcome == :stopped or every id in run.changes { not @ledger.removed.has(id) }
    }
  }
  // A phone in quarantine runs nothing, and the ledger, from which every split and rejection is
  // decided, has none of its failures.
  claim every busy in @active { not @quarantine.has(busy.phone) }
  claim every kept in @ledger.results { kept.is_pass or not @quarantine.has(kept.phone) }
  // A result goes on counting until one of its changes is removed or all of them are accepted. The
  // exceptions are a failure on a model that an acceptance didn't require, and a failure of a phone
  // that's being quarantined.
  claim every method {
    every kept in old @ledger.results {
      @ledger.results.has(kept)
        or (any change in @ledger.removed { kept.stack.has(change) })
        or kept.stack.size <= @ledger.accepted_count
        or (@ledger.accepted_count > old @ledger.accepted_count
          and not kept.is_pass
          and not (old @ledger.required).has(kept.phone.model))
        or (not kept.is_pass
          and @quarantine.has(kept.phone)
          and not old @quarantine.has(kept.phone))
    }
  }
  // A removal or an acceptance that ended a result is never undone.
  claim every method {
    @ledger.removed.starts_with(old @ledger.removed)
      and @ledger.accepted_count >= old @ledger.accepted_count
  }
  // Only the owner can leave a model with fewer than two working phones, if it had them, or let a
  // phone out of quarantine.
  claim every method except [assign, release] {
    every model: Model { @working(model).size >= min(old @working(model).size, 2) }
  }
  claim every method except [release] {
    every phone: Phone { @quarantine.has(phone) or not old @quarantine.has(phone) }
  }
  // Every try of a submission but its latest was rejected. So no two are waiting or accepted, and
  // none follows a withdrawal.
  claim every change in @changes { change.serial < @arrived_count }
  claim every later in 0..@changes.size {
    every earlier in 0..later {
      @changes[earlier].serial != @changes[later].serial
        or (@changes[earlier].fate is :rejected(_) and @changes[earlier].next_try is not none)
    }
  }
  // The figures count a try or the one that it points to, so those have to be of one submission.
  claim every change in @changes {
    if change.next_try is some(id) {
      change.id < id <= @changes.size
        and @changes[id - 1].serial == change.serial
        and @changes[id - 1].submission == change.submission
    }
  }
  // A rejection gives one new try at most, and none once its submission has been withdrawn, even if
  // that found nothing to take in a replay.
  claim every method {
    @changes.size >= old @changes.size and every place, change in old @changes {
      @changes[place].serial == change.serial
        and (@changes[place].next_try == change.next_try
          or (change.next_try is none
            and every move in old @moves { move.choice != :withdraw(change.serial) }))
    }
  }
  // The lab makes a new try by itself only when it has just quarantined a phone, and never passes
  // one off as the owner's.
  claim every method except [request_try, revisit_rejections, enqueue_new_try] {
    (any phone: Phone { @quarantine.has(phone) and not old @quarantine.has(phone) })
      or every place, change in old @changes { @changes[place].next_try == change.next_try }
  }
  claim every method except [request_try, enqueue_new_try] {
    every place, change in @changes {
      change.is_requested == (place < old @changes.size and old @changes[place].is_requested)
    }
  }
  // No verdict is taken back, and a new acceptance is on the models that the owner required.
  claim every method {
    @ledger.acceptances.starts_with(old @ledger.acceptances)
      and @ledger.rejections.starts_with(old @ledger.rejections)
      and every made in @ledger.acceptances[old @ledger.acceptances.size..] {
        made.required == old @ledger.required
      }
  }
  // No run is dropped from the record, and one that's over keeps its outcome. So a run can't escape
  // being voided by passing for one that was stopped.
  claim every method {
    @runs.size >= old @runs.size
      and every id, run in old @runs { run.outcome == :running or @runs[id].outcome == run.outcome }
  }
  // Once the lab has closed, it stays closed, and all that the day is scored on is final.
  claim every pub method {
    if old @is_closed() {
      @is_closed()
        and @now == old @now
        and @changes == old @changes
        and @runs == old @runs
        and @log == old @log
        and @ledger.line == old @ledger.line
        and @ledger.acceptances == old @ledger.acceptances
        and @ledger.rejections == old @ledger.rejections
        and @ledger.accepted_count == old @ledger.accepted_count
    }
  }
  // So is the day that its report replays, whatever is then set for the next one.
  claim every pub method {
    if old @is_closed() { Script.as_played(self) == Script.as_played(old self) }
  }
  // While the lab is open, no setting changes and nothing is submitted without a move to show for
  // it. No move is forgotten.
  claim every pub method {
    old @is_closed()
      or @moves.size > old @moves.size
      or (@day == old @day
        and @policy == old @policy
        and @alarm_limit == old @alarm_limit
        and identical(@shelf, old @shelf)
        and @ledger.required == old @ledger.required)
  }
  claim every method { @moves.starts_with(old @moves) }
  // The lab never changes the owner's settings by itself.
  claim every method except [set_required] { @ledger.required == old @ledger.required }
  claim every method except [set_policy] { @policy == old @policy }
  claim every method except [set_alarm_limit] { @alarm_limit == old @alarm_limit }
  claim every method except [assign] { identical(@shelf, old @shelf) }

// An accepted or a rejected change also points to its own evidence.
spec fn has_true_fate(change: Change, ledger: Ledger) -> Bool {
  (change.left_at is none) == (change.fate == :waiting) and match change.fate {
    :waiting => ledger.waiting().has(change.id)
    :accepted(index) =>
      ledger.acceptances.get(index) is some(made) and made.stack[made.first..].has(change.id)
    :rejected(index) =>
      ledger.rejections.get(index) is some(made) and made.stack.last() == change.id
    :withdrawn => ledger.removed.has(change.id)
      and every made in ledger.rejections { made.stack.last() != change.id }
  }
}

// Whether the result still counts, or a verdict rests on it.
spec fn is_held(cited: Result, ledger: Ledger) -> Bool {
  ledger.results.has(cited)
    or (any made in ledger.acceptances { made.passes.has(cited) })
    or (any made in ledger.rejections { made.failures.has(cited) })
}

spec fn is_on_record(cited: Result, runs: [Run], ledger: Ledger) -> Bool {
  runs.get(cited.run) is some(run)
    and is_run_of(run, cited.phone, cited.stack, ledger)
    and run.outcome == if cited.is_pass { :passed } else { :failed }
}

spec fn is_under_way(busy: Active, runs: [Run], ledger: Ledger) -> Bool {
  runs.get(busy.run) is some(run)
    and is_run_of(run, busy.phone, busy.stack, ledger)
    and run.outcome == :running
}

spec fn is_run_of(run: Run, phone: Phone, stack: Stack, ledger: Ledger) -> Bool {
  run.phone == phone
    and run.base <= ledger.accepted_count
    and stack == ledger.line[..run.base] + run.changes
}

pub fn Lab.new(
  take day: Day,
  policy: Policy = Policy {},
  shelf: Shelf = Shelf(),
  required: [Model] = Model.all,
  alarm_limit: Limit? = none,
) -> Lab {
  require not required.is_empty()
  claim result.ledger.required == required
  claim every phone: Phone { not result.quarantine.has(phone) }

  var lab = Lab {
    rng: random.stream(day.seed, 1),
    opening: Opening { policy, shelf, required, flakiness: day.flakiness, alarm_limit },
    day,
    policy,
    shelf,
    alarm_limit,
    ledger: Ledger(required: required),
  }

  lab.admit_arrivals()
  lab
}

pub fn Lab.change(self, id: ChangeId) -> read Change { @changes[id - 1] }

// The duty that the phone really has, which differs from the shelf's in quarantine or standing in.
pub fn Lab.duty(self, phone: Phone) -> Duty { @quarantine.duty(phone, @shelf) }

pub fn Lab.working(self, model: Model) -> List<Phone> { @quarantine.working(model, @shelf) }

// Each phone's false alarms so far today, in shelf order.
pub fn Lab.false_alarms(self) -> List<Int> {
  var alarms = List.filled(Phone.all.size, 0)
  for run in @runs {
    if run.is_false_alarm { alarms[Int(run.phone)] += 1 }
  }

  alarms
}

// The lab works on after the last submission until its queue is empty, but not past midnight. In a
// replay, the last one may have been made by hand after hours.
pub fn Lab.is_closed(self) -> Bool {
  has_all = @now >= clock.last_submission and @arrived_count == @day.submissions.size
  @now >= clock.midnight or (has_all and @ledger.waiting().is_empty())
}

// Whether leaving the day now would lose something that the owner has done in it.
pub fn Lab.is_being_played(self) -> Bool { not @is_closed() and not @moves.is_empty() }

// The lab acts on the owner's settings as a minute begins, so those that are changed while the
// clock is stopped take effect together.
pub fn Lab.tick(edit self) {
  claim @moves == old @moves

  if @is_closed() { return }
  @reach_verdicts()
  @dispatch()
  @now += 1
  @collect_results()
  @reach_verdicts()

  // What's submitted by hand joins the queue behind quarantine's new tries. When the day is played
  // again it's one of the arrivals, so they have to come last too.
  @admit_arrivals()
}

pub fn Lab.run_until(edit self, minute: Minute) {
  while @now < minute and not @is_closed() { @tick() }
}

pub fn Lab.set_policy(edit self, policy: Policy) {
  if policy == @policy { return }
  @policy = policy
  @record_move(:set_policy(policy))
  if @is_closed() { return }

  // Dragging a slider makes many changes in a row, and only the last is worth a line in the log.
  is_same_drag =
    @log.last() is some(entry) and entry.event is :policy_set(_) and @now - entry.at <= drag_minutes
  if is_same_drag { _ = @log.pop() }
  @note(:policy_set(policy))
}

// Returns false if the phone needs a port and none is free.
pub fn Lab.assign(edit self, phone: Phone, duty: Duty) -> Bool {
  if duty == @shelf.duty(phone) { return true }
  if not @shelf.assign(phone, duty) { return false }
  @quarantine.end_loan(phone)
  @record_move(:assign(phone, duty))
  @apply_setting(:duty_set(phone, duty))
  true
}

// Returns false if that would leave no model required.
pub fn Lab.set_required(edit self, model: Model, is_required: Bool) -> Bool {
  claim result == (is_required or any other in old @ledger.required { other != model })
  claim every other: Model {
    @ledger.required.has(other)
      == if result and other == model { is_required } else { old @ledger.required.has(other) }
  }

  if is_required == @ledger.required.has(model) { return true }
  if not @ledger.set_required(model, is_required) { return false }
  @record_move(:set_required(model, is_required))
  @apply_setting(:required_set(model, is_required))
  true
}

pub fn Lab.set_flakiness(edit self, phone: Phone, percent: Percent) {
  if percent == @day.flakiness[Int(phone)] { return }
  @day.flakiness[Int(phone)] = percent
  @record_move(:set_flakiness(phone, percent))
}

pub fn Lab.set_alarm_limit(edit self, limit: Limit?) {
  if limit == @alarm_limit { return }
  @alarm_limit = limit
  @record_move(:set_alarm_limit(limit))
  @apply_setting(:limit_set(limit))
}

// Returns false if the phone isn't in quarantine, or the day is over.
pub fn Lab.release(edit self, phone: Phone) -> Bool {
  claim result == (not old @is_closed() and old @quarantine.has(phone))
  claim if result {
    @moves == old @moves + [Move { at: @now, choice: :release(phone) }]
  }

  stand_in = @quarantine.stand_in(phone)
  if @is_closed() or not @quarantine.release(phone, @false_alarms()) { return false }
  @record_move(:release(phone))
  @apply_setting(:released(phone, stand_in))
  true
}

// Adds a change to the day, so that a replay of the day has it too.
pub fn Lab.submit(edit self, defect: Defect) {
  if @is_closed() { return }
  @record_move(:submit(@arrived_count))

  // The phones' luck comes from stream 1, and drawing from that would change the rest of the day.
  var rng = random.stream(@day.seed, 2 + @changes.size)
  @day.submissions.insert(@arrived_count, invent(edit rng, @now, defect))
  @admit_arrivals()
}

pub fn Lab.submit_clashing_pair(edit self) {
  // The day's own clashes are numbered upward from 0. In a replay, the day may also hold pairs that
  // were submitted by hand and have yet to arrive.
  clash = Defect.clash(-1 - @day.submissions.size)
  @submit(clash)
  @submit(clash)
}

// Keeps one of the day's submissions from arriving until it's repeated. The lab stays open for it.
pub fn Lab.defer_submission(edit self, serial: Size) { @deferred.push(serial) }

pub fn Lab.repeat_submission(edit self, serial: Size) {
  if @is_closed() { return }
  @deferred.retain(other => other != serial)
  @admit_arrivals()
}

// Returns how many runs that wasted, or none if the change can't be withdrawn.
pub fn Lab.withdraw(edit self, id: ChangeId) -> Int? {
  claim (result is not none) == (not old @is_closed() and old @ledger.waiting().has(id))
  claim if result is none {
    identical(self, old self)
  } else {
    @ledger.removed == old @ledger.removed + [id]
      and @moves == old @moves + [Move { at: @now, choice: :withdraw(@change(id).serial) }]
  }

  position = try @ledger.line.find(id)
  if @is_closed() or not @ledger.withdraw(id) { return none }
  @changes[id - 1].settle(:withdrawn, @now)

  // This may have just closed the lab, but it was open when the owner made the move.
  @moves.push(Move { at: @now, choice: :withdraw(@changes[id - 1].serial) })
  @plan.drop_from(position)
  wasted = void_runs(edit @runs, id)
  @stop_pointless_runs()
  @note(:withdrawn(id, wasted))
  wasted
}

// Repeats a withdrawal in a replay. If no try of the submission is waiting, there's nothing to
// take, but the move still keeps it from being tried again.
pub fn Lab.withdraw_submission(edit self, serial: Size) {
  is_taken = @latest_try(serial) is some(id) and @withdraw(id) is not none
  if not is_taken { @record_move(:withdraw(serial)) }
}

// Returns none if the submission has yet to arrive.
pub fn Lab.latest_try(self, serial: Size) -> ChangeId? {
  @changes.last_where(change => change.serial == serial)?.id
}

pub fn Lab.can_request_try(self, id: ChangeId) -> Bool {
  not @is_closed() and @can_have_new_try(@change(id))
}

// Tries a rejected change again at the owner's wish. Returns the new try, or none if it can't be.
pub fn Lab.request_try(edit self, id: ChangeId) -> ChangeId? {
  require 1 <= id <= @changes.size
  spec rejected = old @changes[id - 1]
  claim (result is not none)
    == (not old @is_closed()
      and rejected.fate is :rejected(_)
      and rejected.next_try is none
      and every move in old @moves { move.choice != :withdraw(rejected.serial) })

  claim if result is some(made) {
    made == old @ledger.next_id
      and @ledger.line == old @ledger.line + [made]
      and @change(id) == Change { ..rejected, next_try: made }
      and @change(made).is_requested
      and @moves == old @moves + [Move { at: @now, choice: :request_try(rejected.serial) }]
  } else {
    identical(self, old self)
  }

  // It quarantines and releases nobody, stops no run, and takes no result.
  claim identical(@quarantine, old @quarantine)
  claim @runs == old @runs and @active == old @active and @ledger.results == old @ledger.results

  if not @can_request_try(id) { return none }
  @record_move(:request_try(@change(id).serial))
  new_try = @enqueue_new_try(id, is_requested: true)
  @note(:try_requested(id, new_try))
  new_try
}

fn Lab.admit_arrivals(edit self) {
  while @day.submissions.get(@arrived_count) is some(next) and next.at <= @now {
    if @deferred.has(@arrived_count) { return }
    @enqueue(copy next)
  }
}

fn Lab.enqueue(edit self, take submission: Submission) {
  @changes.push(Change { id: @ledger.submit(), submission, serial: @arrived_count })
  @arrived_count += 1
}

// A phone that's kept for the front batch chooses first, which leaves the others free for the rest.
fn Lab.dispatch(edit self) {
  idle = @turns.filter(phone => not @active.any(busy => busy.phone == phone))
  duties = Phone.all.map(phone => @duty(phone))
  for phone in idle.sorted_by(phone => duties[Int(phone)] != :front_only) {
    jobs = @active.map(busy => Job { height: busy.stack.size, model: busy.phone.model })
    if @plan.find_work(phone, jobs, @ledger, duties, @policy) is some(height) {
      @start_run(phone, height)
    }
  }
}

fn Lab.start_run(edit self, phone: Phone, height: Size) {
  proved require not @quarantine.has(phone)

  (id, base) = (@runs.size, @ledger.accepted_count)
  end = @now + phone.model.run_minutes
  @runs.push(Run { id, phone, base, changes: @ledger.line[base..height], start: @now, end })
  @active.push(Active { run: id, phone, stack: @ledger.line[..height] })
  @turns.retain(other => other != phone)
  @turns.push(phone)
}

fn Lab.collect_results(edit self) {
  while @active.find_where(busy => @runs[busy.run].end <= @now) is some(place) {
    @finish_run(place)
  }
}

fn Lab.finish_run(edit self, place: Size) {
  Active { run, phone, stack } = @active.remove(place)
  is_broken = truth.breaks(stack, @ledger.accepted_count, phone.model, @changes)
  is_flake = not is_broken and @rng.below(100) < @day.flakiness[Int(phone)]
  is_pass = not is_broken and not is_flake
  @runs[run].outcome = if is_pass { :passed } else { :failed }
  @runs[run].is_flake = is_flake
  if not @ledger.record(Result { run, phone, stack, is_pass }) {
    panic("a stale run wasn't stopped")
  }
}

fn Lab.reach_verdicts(edit self) {
  while @plan.next_verdict(@ledger, @policy) is some(verdict) {
    match verdict {
      :accept(height) => {
        @accept(height)
        if @quarantine_suspects() { @revisit_rejections() }
      }
      :reject_front => @reject_front()
      :split_front => @split_front()
    }
  }
}

fn Lab.accept(edit self, height: Size) {
  accepted: List<ChangeId> = @ledger.line[@ledger.accepted_count..height]
  alarms = @ledger.results.filter(
    kept => not kept.is_pass
      and kept.stack.size <= height
      and @ledger.required.has(kept.phone.model)
  )
  if not @ledger.accept(height) { panic("the plan proposed a stack that hasn't passed") }

  for alarm in alarms { @runs[alarm.run].is_false_alarm = true }
  for done, id in accepted {
    // Only the changes that have yet to be settled are behind the ledger.
    invariant every place, change in @changes {
      change.id == place + 1 and (has_true_fate(change, @ledger) or accepted[done..].has(change.id))
    }

    @changes[id - 1].settle(:accepted(@ledger.acceptances.size - 1), @now)
  }

  @plan.drop_accepted(height)
  @stop_pointless_runs()
  @note(:accepted(accepted))
}

// Returns whether any phone was quarantined.
fn Lab.quarantine_suspects(edit self) -> Bool {
  claim if result {
    any phone: Phone { @quarantine.has(phone) and not old @quarantine.has(phone) }
  }

  limit = @alarm_limit else return false
  alarms = @false_alarms()
  var has_admitted = false
  for phone in @quarantine.suspects(limit, @shelf, alarms) {
    if not @quarantine.can_admit(phone, @shelf, alarms) { continue }
    @quarantine_phone(phone, alarms)
    has_admitted = true
  }

  has_admitted
}

fn Lab.quarantine_phone(edit self, phone: Phone, alarms: [Int]) {
  claim @quarantine.has(phone) and not old @quarantine.has(phone)
  claim @ledger.results == old @ledger.results.filter(kept => kept.is_pass or kept.phone != phone)

  @stop_runs_of(phone)
  @ledger.forget_failures(phone)
  stand_in = @quarantine.admit(phone, @shelf, alarms)
  @note(:quarantined(phone, @quarantine.charges(phone, alarms)))
  if stand_in is some(spare) { @note(:stood_in(spare, phone)) }
}

// Only the front of the queue is ever rejected, so the lowest number is the oldest rejection.
fn Lab.revisit_rejections(edit self) {
  for id in 1..=@changes.size {
    if not @is_owed_a_try(@change(id)) { continue }
    new_try = @enqueue_new_try(id)
    @note(:tried_again(id, new_try))
  }
}

fn Lab.is_owed_a_try(self, change: Change) -> Bool {
  :rejected(index) = change.fate else return false
  trusted = @ledger.rejections[index].failures.filter(failure => not @quarantine.has(failure.phone))
  @can_have_new_try(change) and not evidence.has_two_phones(trusted)
}

fn Lab.can_have_new_try(self, change: Change) -> Bool {
  change.fate is :rejected(_)
    and change.next_try is none
    and not @moves.any(move => move.choice == :withdraw(change.serial))
}

fn Lab.enqueue_new_try(edit self, id: ChangeId, is_requested: Bool = false) -> ChangeId {
  require if is_requested { @can_have_new_try(@change(id)) } else { @is_owed_a_try(@change(id)) }

  Change { submission, serial, .. } = copy @changes[id - 1]
  new_try = @ledger.submit()
  @changes[id - 1].next_try = new_try
  @changes.push(Change { id: new_try, submission, serial, is_requested })
  new_try
}

fn Lab.split_front(edit self) {
  front = @plan.batches[0]
  @note(:split(@ledger.line[front.first..front.height]))
  @plan.split_front()
}

fn Lab.reject_front(edit self) {
  id = @ledger.waiting()[0]
  if not @ledger.reject_front() { panic("the plan proposed a rejection without the evidence") }

  rejection = @ledger.rejections.size - 1
  for failure in @ledger.rejections[rejection].failures { @runs[failure.run].is_conviction = true }
  @changes[id - 1].settle(:rejected(rejection), @now)
  @plan.drop_from(@ledger.accepted_count)
  wasted = void_runs(edit @runs, id)
  @stop_pointless_runs()
  @note(:rejected(id, wasted))
}

// Marks the runs that included a removed change, and returns how many that wasted.
fn void_runs(edit runs: [Run], removed: ChangeId) -> Int {
  var wasted = 0
  for edit run in runs {
    if run.voided_by is not none or run.outcome == :stopped or not run.changes.has(removed) {
      continue
    }

    run.voided_by = removed
    if run.is_wasted() { wasted += 1 }
  }

  wasted
}

fn Lab.stop_pointless_runs(edit self) {
  for busy in @active {
    is_wanted =
      @quarantine.duty(busy.phone, @shelf) != :drawer and @ledger.required.has(busy.phone.model)
    if is_wanted and @ledger.is_current(busy.stack) { continue }
    @runs[busy.run].outcome = :stopped
    @runs[busy.run].end = @now
  }

  @active.retain(busy => @runs[busy.run].outcome == :running)
}

fn Lab.stop_runs_of(edit self, phone: Phone) {
  while @active.find_where(busy => busy.phone == phone) is some(place) {
    run = @active.remove(place).run
    @runs[run].outcome = :stopped
    @runs[run].end = @now
  }
}

fn Lab.note(edit self, take event: Event) { @log.push(Entry { at: @now, event }) }

fn Lab.record_move(edit self, choice: Choice) {
  if not @is_closed() { @moves.push(Move { at: @now, choice }) }
}

// A setting that's changed after closing is for the next day, so it isn't part of this one's story.
fn Lab.apply_setting(edit self, take event: Event) {
  if @is_closed() { return }
  @stop_pointless_runs()
  @note(event)
}
