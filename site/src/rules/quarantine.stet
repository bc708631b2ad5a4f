// Which phones have been set aside for their false alarms, and which spares stand in for them. It's
// laid over the shelf, so the owner's duties are never rewritten.
import ./phones { Model, Phone }
import ./shelf { Duty, Shelf }

pub const max_limit = 5

// How many false alarms put a phone in quarantine.
pub type Limit = Int where 1 <= it <= max_limit

// A stand-in uses the port and the duty of `lender`. That's the phone that it replaces, unless that
// one was standing in too.
data Loan { replaced: Phone, lender: Phone }

// `pardoned` is how many false alarms the phone had when it was last released.
data Standing { is_quarantined: Bool = false, loan: Loan? = none, pardoned: Int = 0 }

// Its methods take `alarms`, which has each phone's false alarms so far today, in shelf order.
pub type Quarantine { standings: List<Standing> }
  claim @standings.size == Phone.all.size

pub fn Quarantine.new() -> Quarantine {
  claim every phone: Phone { not result.has(phone) }

  Quarantine { standings: List.filled(Phone.all.size, Standing {}) }
}

pub fn Quarantine.has(self, phone: Phone) -> Bool { @standings[Int(phone)].is_quarantined }

// The phone that this one stands in for.
pub fn Quarantine.stands_in_for(self, phone: Phone) -> Phone? {
  @standings[Int(phone)].loan?.replaced
}

// The phone that stands in for this one.
pub fn Quarantine.stand_in(self, phone: Phone) -> Phone? {
  Phone.all.first_where(other => @stands_in_for(other) == phone)
}

// The duty that the phone works by now. In quarantine, it's as if it were in the drawer.
pub fn Quarantine.effective_duty(self, phone: Phone, shelf: Shelf) -> Duty {
  if @has(phone) { :drawer } else { @duty_when_released(phone, shelf) }
}

// The duty that the phone works by whenever it's out of quarantine. That's the one that the owner
// gave it on the shelf, or its lender's if it's standing in.
pub fn Quarantine.duty_when_released(self, phone: Phone, shelf: Shelf) -> Duty {
  shelf.duty(@lender(phone))
}

fn Quarantine.lender(self, phone: Phone) -> Phone { @standings[Int(phone)].loan?.lender else phone }

pub fn Quarantine.working(self, model: Model, shelf: Shelf) -> List<Phone> {
  model.phones().filter(phone => @effective_duty(phone, shelf) != :drawer)
}

// The false alarms that count towards the phone's next quarantine.
pub fn Quarantine.charges(self, phone: Phone, alarms: [Int]) -> Int {
  alarms[Int(phone)] - @standings[Int(phone)].pardoned
}

// The working phones that have reached the limit, with the most false alarms first.
pub fn Quarantine.suspects(self, limit: Limit, shelf: Shelf, alarms: [Int]) -> List<Phone> {
  Phone.all
    .filter(phone => @effective_duty(phone, shelf) != :drawer and @charges(phone, alarms) >= limit)
    .sorted_by(phone => -@charges(phone, alarms))
}

fn Quarantine.spare(self, model: Model, shelf: Shelf, alarms: [Int]) -> Phone? {
  model.phones().first_where(
    phone => shelf.duty(phone) == :drawer
      and alarms[Int(phone)] == 0
      and @stands_in_for(phone) is none
      and not @has(phone)
  )
}

// Whether the phone is working, and its model could do without it.
pub fn Quarantine.can_admit(self, phone: Phone, shelf: Shelf, alarms: [Int]) -> Bool {
  @effective_duty(phone, shelf) != :drawer
    and (@spare(phone.model, shelf, alarms) is not none or @working(phone.model, shelf).size > 2)
}

// Returns the spare that stands in, if there's one.
pub fn Quarantine.admit(edit self, phone: Phone, shelf: Shelf, alarms: [Int]) -> Phone? {
  require @can_admit(phone, shelf, alarms)
  claim every other: Phone { @has(other) == (other == phone or old @has(other)) }
  claim every model: Model {
    @working(model, shelf).size >= min(old @working(model, shelf).size, 2)
  }

  spec before = self
  spare = @spare(phone.model, shelf, alarms)
  if spare is some(chosen) {
    @standings[Int(chosen)].loan = Loan { replaced: phone, lender: @lender(phone) }
  }

  @standings[Int(phone)].is_quarantined = true
  prove every other: Phone {
    (@effective_duty(other, shelf) != :drawer)
      == (other != phone and (spare == other or old @effective_duty(other, shelf) != :drawer))
  }

  prove every model: Model {
    @working(model, shelf).size >= min(before.working(model, shelf).size, 2)
  } by {
    count_by_hand(before, model, shelf)
    count_by_hand(self, model, shelf)
  }

  spare
}

// A model has just four phones, and the prover does better with them one by one.
proof fn count_by_hand(quarantine: Quarantine, model: Model, shelf: Shelf) {
  spec first = 4 * Int(model)
  claim quarantine.working(model, shelf).size
    == Int(quarantine.effective_duty(Phone.all[first], shelf) != :drawer)
      + Int(quarantine.effective_duty(Phone.all[first + 1], shelf) != :drawer)
      + Int(quarantine.effective_duty(Phone.all[first + 2], shelf) != :drawer)
      + Int(quarantine.effective_duty(Phone.all[first + 3], shelf) != :drawer)

  match model {
    :lark => prove model.phones() == [:lark_1, :lark_2, :lark_3, :lark_4]
    :heron => prove model.phones() == [:heron_1, :heron_2, :heron_3, :heron_4]
    :dodo => prove model.phones() == [:dodo_1, :dodo_2, :dodo_3, :dodo_4]
  }
}

// Returns false if the phone isn't in quarantine. If it was standing in before, it is again.
pub fn Quarantine.release(edit self, phone: Phone, alarms: [Int]) -> Bool {
  claim result == old @has(phone)
  claim every other: Phone { @has(other) == (other != phone and old @has(other)) }

  if not @has(phone) { return false }
  for other in @successors(phone) { @standings[Int(other)].loan = none }
  @standings[Int(phone)].is_quarantined = false
  @standings[Int(phone)].pardoned = alarms[Int(phone)]
  true
}

// The owner has given the phone a duty, and so a port, of its own.
pub fn Quarantine.end_loan(edit self, phone: Phone) {
  claim every other: Phone { @has(other) == old @has(other) }

  @standings[Int(phone)].loan = none
  for other in @successors(phone) {
    if edit @standings[Int(other)].loan is some(loan) { loan.lender = phone }
  }
}

// The phone's stand-in, that one's stand-in, and so on.
fn Quarantine.successors(self, phone: Phone) -> List<Phone> {
  var found = List<Phone>()
  while @stand_in(found.last() else phone) is some(next) { found.push(next) }
  found
}
