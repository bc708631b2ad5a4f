// The Larks have these false alarms, and the other phones have none.
fn larks_with(counts: [Int]) -> List<Int> { counts + List.filled(8, 0) }

fn shelf_without(phones: [Phone]) -> Shelf {
  var shelf = Shelf()
  for phone in phones { expect shelf.set_duty(phone, :drawer) }
  shelf
}

test "the suspects are the working phones at the limit, most first and then in shelf order" {
  alarms = [2, 1, 3, 5, 0, 2, 0, 0, 4, 2, 0, 0]
  expect Quarantine().suspects(2, shelf_without([:dodo_2]), alarms)
    == [:dodo_1, :lark_3, :lark_1, :heron_2]
}

test "the lowest-numbered spare stands in, unless it has a false alarm or is standing in already" {
  shelf = shelf_without([:lark_3])
  var clean = Quarantine(), tainted = Quarantine()
  expect clean.admit(:lark_1, shelf, larks_with([1, 1, 0, 0])) == :lark_3
  expect clean.admit(:lark_2, shelf, larks_with([1, 1, 0, 0])) == :lark_4
  expect clean.working(:lark, shelf) == [:lark_3, :lark_4]
  expect tainted.admit(:lark_1, shelf, larks_with([1, 0, 1, 0])) == :lark_4
}

test "with no spare, a phone is quarantined only if two others of its model are working" {
  alarms = larks_with([1, 1, 0, 1])
  var quarantine = Quarantine()
  expect quarantine.admit(:lark_1, Shelf(), alarms) is none
  expect not quarantine.can_admit(:lark_2, Shelf(), alarms)
}

test "a model's only phone is quarantined if there's a spare" {
  shelf = shelf_without([:lark_2, :lark_3])
  var quarantine = Quarantine()
  expect quarantine.admit(:lark_1, shelf, larks_with([1, 0, 0, 0])) == :lark_2
}

test "a stand-in follows the duty of the phone that it replaces, until it has its own" {
  var shelf = shelf_without([:dodo_1]), quarantine = Quarantine()
  expect quarantine.admit(:lark_1, shelf, larks_with([1, 0, 0, 0])) == :lark_4
  for duty in Duty.all {
    expect shelf.set_duty(:lark_1, duty)
    expect quarantine.effective_duty(:lark_4, shelf) == duty
      and quarantine.effective_duty(:lark_1, shelf) == :drawer
  }

  expect shelf.set_duty(:lark_4, :front_only)
  quarantine.end_loan(:lark_4)
  expect quarantine.stand_in(:lark_1) is none
  expect quarantine.release(:lark_1, larks_with([1, 0, 0, 0]))
  expect quarantine.effective_duty(:lark_4, shelf) == :front_only
}

test "after a release, only later false alarms count" {
  var quarantine = Quarantine()
  _ = quarantine.admit(:lark_1, Shelf(), larks_with([3, 0, 0, 0]))
  expect quarantine.release(:lark_1, larks_with([3, 0, 0, 0]))
  expect not quarantine.release(:lark_1, larks_with([4, 0, 0, 0]))
  expect quarantine.working(:lark, Shelf()) == [:lark_1, :lark_2, :lark_3]
  expect quarantine.suspects(2, Shelf(), larks_with([4, 0, 0, 0])) == []
  expect quarantine.suspects(2, Shelf(), larks_with([5, 3, 0, 0])) == [:lark_2, :lark_1]
}

test "a stand-in's stand-in has the first phone's port, for as long as that's lent" {
  alarms = larks_with([1, 0, 1, 0])
  var shelf = shelf_without([:lark_3]), quarantine = Quarantine()
  expect shelf.set_duty(:lark_1, :front_only)
  expect quarantine.admit(:lark_1, shelf, larks_with([1, 0, 0, 0])) == :lark_3
  expect quarantine.admit(:lark_3, shelf, alarms) == :lark_4
  expect quarantine.effective_duty(:lark_4, shelf) == :front_only

  match each("release the first", "release the second", "plug in the second") {
    "release the first" => {
      expect quarantine.release(:lark_1, alarms) and quarantine.has(:lark_3)
      expect quarantine.working(:lark, shelf) == [:lark_1, :lark_2]
      expect Phone.all.all(phone => quarantine.stands_in_for(phone) is none)
    }
    "release the second" => {
      expect quarantine.release(:lark_3, alarms) and quarantine.stand_in(:lark_1) == :lark_3
      expect quarantine.working(:lark, shelf) == [:lark_2, :lark_3]
    }
    else => {
      expect shelf.set_duty(:lark_3, :any_batch)
      quarantine.end_loan(:lark_3)
      expect quarantine.release(:lark_1, alarms)
        and quarantine.effective_duty(:lark_4, shelf) == :any_batch
    }
  }
}
