// What only a replay asks of a lab. None of it is open to the owner.
part of lab

// Keeps one of the day's submissions from arriving until it's repeated. The lab stays open for it.
internal fn Lab.defer_submission(edit self, serial: Size) { @deferred.push(serial) }

internal fn Lab.repeat_submission(edit self, serial: Size) {
  if @is_closed() { return }
  @deferred.retain(other => other != serial)
  @admit_arrivals()
}

// Repeats a withdrawal in a replay. If no try of the submission is waiting, there's nothing to
// take, but the move still keeps it from being tried again.
internal fn Lab.withdraw_submission(edit self, serial: Size) {
  is_taken = @latest_try(serial) is some(id) and @withdraw(id) is not none
  if not is_taken { @record_move(:withdraw(serial)) }
}
