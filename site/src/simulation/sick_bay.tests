// The auditor's books of quarantine. They're written from the owner's words, and use none of the
// code in rules/quarantine.stet.
import ../rules/phones { Model, Phone }
import ../rules/quarantine { Limit }
import ../rules/shelf { Duty, Shelf }
import ./lab { Lab }
import ./records { Event }

pub type SickBay {
  pub limit: Limit? = none,
  // These are the owner's duties.
  duties: Map<Phone, Duty> = Map.of(Phone.all, phone => (phone, Shelf().duty(phone))),
  pub readonly held: List<Phone> = [],
  // Each stand-in, and the phone that it stands in for.
  stand_ins: Map<Phone, Phone> = Map(),
  // A phone is in each of these once for every false alarm. A release takes it out of the second.
  alarms: List<Phone> = [],
  charges: List<Phone> = [],
}

pub fn SickBay.new() -> SickBay { SickBay {} }

pub fn SickBay.duty(self, phone: Phone) -> Duty {
  if @held.has(phone) { return :drawer }
  var owner = phone
  while @stand_ins.get(owner) is some(replaced) { owner = replaced }
  @duties[owner]
}

pub fn SickBay.working(self, model: Model) -> List<Phone> {
  model.phones().filter(phone => @duty(phone) != :drawer)
}

pub fn SickBay.see_duty(edit self, phone: Phone, duty: Duty) {
  if duty != :drawer { _ = @stand_ins.swap_remove(phone) }
  @duties[phone] = duty
}

pub fn SickBay.see_alarm(edit self, phone: Phone) {
  @alarms.push(phone)
  @charges.push(phone)
}

pub fn SickBay.see_release(edit self, phone: Phone) {
  @held.retain(other => other != phone)
  @charges.retain(other => other != phone)
  @send_back_stand_in(phone)
}

fn SickBay.send_back_stand_in(edit self, phone: Phone) {
  stand_in = Phone.all.first_where(other => @stand_ins.get(other) == phone) else return
  _ = @stand_ins.swap_remove(stand_in)
  @send_back_stand_in(stand_in)
}

// Makes the quarantines that follow an acceptance, and returns what the log has to say of them.
pub fn SickBay.see_acceptance(edit self) -> List<Event> {
  limit = @limit else return []
  var events = List<Event>()
  for count in reverse limit..=@charges.size {
    for phone in Phone.all {
      if @duty(phone) == :drawer or @charges.count(other => other == phone) != count { continue }
      working = @working(phone.model)
      spare = phone.model.phones().first_where(
        other => @duties[other] == :drawer and not @alarms.has(other) and not @stand_ins.has(other)
      )
      if spare is none and working.count(other => other != phone) < 2 { continue }

      @held.push(phone)
      events.push(:quarantined(phone, count))
      if spare is some(stand_in) {
        @stand_ins[stand_in] = phone
        events.push(:stood_in(stand_in, phone))
      }

      expect @working(phone.model).size >= min(working.size, 2)
    }
  }

  events
}

pub fn SickBay.compare_books(self, lab: Lab) {
  expect lab.alarm_limit == @limit
  expect Phone.all.count(phone => lab.effective_duty(phone) != :drawer) <= lab.shelf.ports_used()
  for phone in Phone.all {
    expect lab.shelf.duty(phone) == @duties[phone] and lab.effective_duty(phone) == @duty(phone)
    expect lab.quarantine.has(phone) == @held.has(phone)
    expect lab.quarantine.stands_in_for(phone) == @stand_ins.get(phone)
  }
}
