// Counting each phone's false alarms, and quarantining those that have too many.
part of lab

// Each phone's false alarms so far today, in shelf order.
pub fn Lab.false_alarms(self) -> List<Int> {
  var alarms = List.filled(Phone.all.size, 0)
  for run in @runs {
    if run.is_false_alarm { alarms[Int(run.phone)] += 1 }
  }

  alarms
}

// Returns whether any phone was quarantined.
fn Lab.quarantine_suspects(edit self) -> Bool {
  claim if result {
    any phone: Phone { @quarantine.has(phone) and not old @quarantine.has(phone) }
  }

  limit = @alarm_limit else return false
  alarms = @false_alarms()
  var has_admitted = false
  for phone in @quarantine.suspects(limit, @shelf, alarms) {
    if not @quarantine.can_admit(phone, @shelf, alarms) { continue }
    @quarantine_phone(phone, alarms)
    has_admitted = true
  }

  has_admitted
}

fn Lab.quarantine_phone(edit self, phone: Phone, alarms: [Int]) {
  claim @quarantine.has(phone) and not old @quarantine.has(phone)
  claim @ledger.results == old @ledger.results.filter(kept => kept.is_pass or kept.phone != phone)

  while @active.find_where(busy => busy.phone == phone) is some(place) { @stop_run(place) }
  @ledger.forget_failures(phone)
  stand_in = @quarantine.admit(phone, @shelf, alarms)
  @note(:quarantined(phone, @quarantine.charges(phone, alarms)))
  if stand_in is some(spare) { @note(:stood_in(spare, phone)) }
}
