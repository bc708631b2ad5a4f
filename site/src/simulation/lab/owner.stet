// What the owner can set and do. While the day is open, each is put on record as a move.
part of lab

// Changes of policy that are this close together count as one.
const drag_minutes = 5

pub fn Lab.set_policy(edit self, policy: Policy) {
  if policy == @policy { return }
  @policy = policy
  if not @is_closed() { @last_played_policy = policy }
  @record_setting(:policy(policy))
}

// Returns false if the phone needs a port and none is free.
pub fn Lab.set_duty(edit self, phone: Phone, duty: Duty) -> Bool {
  if duty == @shelf.duty(phone) { return true }
  if not @shelf.set_duty(phone, duty) { return false }
  @quarantine.end_loan(phone)
  @record_setting(:duty(phone, duty))
  if not @is_closed() { @stop_pointless_runs() }
  true
}

// Returns false if that would leave no model required.
pub fn Lab.set_required(edit self, model: Model, is_required: Bool) -> Bool {
  claim result == (is_required or any other in old @ledger.required { other != model })
  claim every other: Model {
    @ledger.required.has(other)
      == if result and other == model { is_required } else { old @ledger.required.has(other) }
  }

  if is_required == @ledger.required.has(model) { return true }
  if not @ledger.set_required(model, is_required) { return false }
  @record_setting(:required(model, is_required))
  if not @is_closed() { @stop_pointless_runs() }
  true
}

pub fn Lab.set_flakiness(edit self, phone: Phone, percent: Percent) {
  if percent == @day.flakiness[Int(phone)] { return }
  @day.flakiness[Int(phone)] = percent
  @record_move(:set_flakiness(phone, percent))
}

pub fn Lab.set_alarm_limit(edit self, limit: Limit?) {
  if limit == @alarm_limit { return }
  @alarm_limit = limit
  @record_setting(:alarm_limit(limit))
}

// Returns false if the phone isn't in quarantine, or the day is over.
pub fn Lab.release(edit self, phone: Phone) -> Bool {
  claim result == (not old @is_closed() and old @quarantine.has(phone))
  claim if result {
    @moves == old @moves + [Move { at: @now, choice: :release(phone) }]
  }

  stand_in = @quarantine.stand_in(phone)
  if @is_closed() or not @quarantine.release(phone, @false_alarms()) { return false }
  @record_move(:release(phone))
  @stop_pointless_runs()
  @note(:released(phone, stand_in))
  true
}

// Adds a change to the day, so that a replay of the day has it too.
pub fn Lab.submit(edit self, defect: Defect) {
  if @is_closed() { return }
  @record_move(:submit(@arrived_count))

  // The phones' luck comes from stream 1, and drawing from that would change the rest of the day.
  var rng = random.stream(@day.seed, 2 + @changes.size)
  @day.submissions.insert(@arrived_count, invent(edit rng, @now, defect))
  @admit_arrivals()
}

pub fn Lab.submit_clashing_pair(edit self) {
  // The day's own clashes are numbered upward from 0. In a replay, the day may also hold pairs that
  // were submitted by hand and have yet to arrive.
  clash = Defect.clash(-1 - @day.submissions.size)
  @submit(clash)
  @submit(clash)
}

// Returns how many runs that wasted, or none if the change can't be withdrawn.
pub fn Lab.withdraw(edit self, id: ChangeId) -> Int? {
  claim (result is not none) == (not old @is_closed() and old @ledger.waiting().has(id))
  claim if result is none {
    identical(self, old self)
  } else {
    @ledger.removed == old @ledger.removed + [id]
      and @moves == old @moves + [Move { at: @now, choice: :withdraw(@change(id).serial) }]
  }

  position = try @ledger.line.find(id)
  if @is_closed() or not @ledger.withdraw(id) { return none }
  @changes[id - 1].settle(:withdrawn, @now)

  // This may have just closed the lab, but it was open when the owner made the move.
  @moves.push(Move { at: @now, choice: :withdraw(@changes[id - 1].serial) })
  @plan.drop_from(position)
  wasted = void_runs(edit @runs, id)
  @stop_pointless_runs()
  @note(:withdrawn(id, wasted))
  wasted
}

fn Lab.record_move(edit self, choice: Choice) {
  if not @is_closed() { @moves.push(Move { at: @now, choice }) }
}

// A setting that's changed after closing is for the next day, so it isn't part of this one's story.
fn Lab.record_setting(edit self, setting: Setting) {
  if @is_closed() { return }
  @record_move(:set(setting))

  // Dragging a slider makes many changes in a row, and only the last is worth a line in the log.
  is_same_drag = setting is :policy(_)
    and @log.last() is some(entry)
    and entry.event is :set(:policy(_))
    and @now - entry.at <= drag_minutes
  if is_same_drag { _ = @log.pop() }
  @note(:set(setting))
}
