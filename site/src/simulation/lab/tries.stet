// A submission's tries: which of them counts, and when the owner or quarantine may add another.
part of lab

// A replay's changes may have other numbers, so it finds a submission's tries by their serial.
// Returns none if the submission has yet to arrive.
internal fn Lab.latest_try(self, serial: Size) -> ChangeId? {
  @changes.last_where(change => change.serial == serial)?.id
}

// The one try by which each submission counts.
pub fn Lab.counted_tries(self) -> List<Change> {
  // A submission that's been rejected stays in the figures, whatever is withdrawn.
  claim every change in @changes {
    change.fate is not :rejected(_) or any counted in result {
      counted.serial == change.serial and counted.fate != :withdrawn
    }
  }

  // The try before a withdrawn one counts in its place.
  claim every change in @changes {
    if change.next_try is some(id) and @change(id).fate == :withdrawn {
      result.has(change) and not result.has(@change(id))
    }
  }

  prove every place in 0..@changes.size {
    @changes[place].fate is not :rejected(_) or stays_counted(place, self)
  } by {
    follow_tries(place, self)
  }

  @changes.filter(change => @is_counted(change))
}

// A submission counts by its latest try, unless that's a new try that was withdrawn.
fn Lab.is_counted(self, change: Change) -> Bool {
  if change.next_try is some(id) { return @change(id).fate == :withdrawn }
  change.fate != :withdrawn or not change.is_new_try()
}

spec fn stays_counted(place: Int, lab: Lab) -> Bool {
  any other in lab.changes {
    other.serial == lab.changes[place].serial and other.fate != :withdrawn and lab.is_counted(other)
  }
}

proof fn follow_tries(place: Int, lab: Lab) {
  require 0 <= place < lab.changes.size
  decreases lab.changes.size - place
  claim lab.changes[place].fate == :withdrawn or stays_counted(place, lab)

  if lab.changes[place].next_try is some(id) { follow_tries(id - 1, lab) }
}

pub fn Lab.can_request_try(self, id: ChangeId) -> Bool {
  not @is_closed() and @can_have_new_try(@change(id))
}

// Tries a rejected change again at the owner's wish. Returns the new try, or none if it can't be.
pub fn Lab.request_try(edit self, id: ChangeId) -> ChangeId? {
  require 1 <= id <= @changes.size
  spec rejected = old @changes[id - 1]
  claim (result is not none)
    == (not old @is_closed()
      and rejected.fate is :rejected(_)
      and rejected.next_try is none
      and every move in old @moves { move.choice != :withdraw(rejected.serial) })

  claim if result is some(made) {
    made == old @ledger.next_id
      and @ledger.line == old @ledger.line + [made]
      and @change(id) == Change { ..rejected, next_try: made }
      and @change(made).is_requested
      and @moves == old @moves + [Move { at: @now, choice: :request_try(rejected.serial) }]
  } else {
    identical(self, old self)
  }

  // It quarantines and releases nobody, stops no run, and takes no result.
  claim identical(@quarantine, old @quarantine)
  claim @runs == old @runs and @active == old @active and @ledger.results == old @ledger.results

  if not @can_request_try(id) { return none }
  @record_move(:request_try(@change(id).serial))
  new_try = @enqueue_new_try(id)
  @changes[new_try - 1].is_requested = true
  @note(:try_requested(id, new_try))
  new_try
}

// Only the front of the queue is ever rejected, so the lowest number is the oldest rejection.
fn Lab.revisit_rejections(edit self) {
  claim every place, change in old @changes {
    @changes[place].next_try == change.next_try
      or (change.fate is :rejected(index)
        and not has_two_trusted_witnesses(old @ledger.rejections[index].failures, @quarantine))
  }

  for id in 1..=@changes.size {
    if not @is_owed_a_try(@change(id)) { continue }
    new_try = @enqueue_new_try(id)
    @note(:tried_after_quarantine(id, new_try))
  }
}

spec fn has_two_trusted_witnesses(failures: [Result], quarantine: Quarantine) -> Bool {
  any one in failures {
    any other in failures {
      one.phone != other.phone and not quarantine.has(one.phone) and not quarantine.has(other.phone)
    }
  }
}

fn Lab.is_owed_a_try(self, change: Change) -> Bool {
  :rejected(index) = change.fate else return false
  trusted = @ledger.rejections[index].failures.filter(failure => not @quarantine.has(failure.phone))
  @can_have_new_try(change) and not evidence.has_two_phones(trusted)
}

fn Lab.can_have_new_try(self, change: Change) -> Bool {
  change.fate is :rejected(_)
    and change.next_try is none
    and not @moves.any(move => move.choice == :withdraw(change.serial))
}

fn Lab.enqueue_new_try(edit self, id: ChangeId) -> ChangeId {
  require @can_have_new_try(@change(id))

  Change { submission, serial, .. } = copy @changes[id - 1]
  new_try = @ledger.submit()
  @changes[id - 1].next_try = new_try
  @changes.push(Change { id: new_try, submission, serial, previous_try: id })
  new_try
}
