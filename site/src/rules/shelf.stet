// Which phones are plugged in, and what each may test.
import ./phones { Model, Phone }

// There are more phones than ports, so the owner has to choose.
pub const ports = 9

pub table Duty | title: Str {
  any_batch    | "Any batch"
  front_only   | "Front only"
  drawer       | "In drawer"
}

// Whether a phone may test the batch at this place in the queue, where 0 is the front.
pub fn Duty.allows(self, place: Size) -> Bool {
  match self {
    :any_batch => true
    :front_only => place == 0
    :drawer => false
  }
}

pub type Shelf { duties: List<Duty> }
  claim @duties.size == Phone.all.size
  claim @duties.count(duty => duty != :drawer) <= ports

// Three phones of each model are plugged in.
pub fn Shelf.new() -> Shelf {
  Shelf {
    duties: [
      :any_batch, :any_batch, :any_batch, :drawer,
      :any_batch, :any_batch, :any_batch, :drawer,
      :any_batch, :any_batch, :any_batch, :drawer,
    ],
  }
}

pub fn Shelf.duty(self, phone: Phone) -> Duty { @duties[Int(phone)] }

pub fn Shelf.ports_used(self) -> Int { @duties.count(duty => duty != :drawer) }

pub fn Shelf.plugged_in(self, model: Model) -> List<Phone> {
  model.phones().filter(phone => @duty(phone) != :drawer)
}

// Returns false if the phone needs a port and none is free.
pub fn Shelf.set_duty(edit self, phone: Phone, duty: Duty) -> Bool {
  claim result == (duty == :drawer or old @duty(phone) != :drawer or old @ports_used() < ports)
  claim if result { @duty(phone) == duty } else { identical(self, old self) }
  claim every other: Phone { other == phone or @duty(other) == old @duty(other) }

  if duty != :drawer and @duty(phone) == :drawer and @ports_used() >= ports { return false }
  @duties[Int(phone)] = duty
  true
}

test "a spare phone can be plugged in only once a port is free" {
  var shelf = Shelf()
  expect not shelf.set_duty(:dodo_4, :any_batch)
  expect shelf.set_duty(:lark_1, :front_only) and shelf.set_duty(:lark_2, :drawer)
  expect shelf.set_duty(:dodo_4, :any_batch)
  expect shelf.plugged_in(:lark) == [:lark_1, :lark_3] and shelf.ports_used() == 9
}
