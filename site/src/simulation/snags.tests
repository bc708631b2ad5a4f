import ./clock
import ./helpers { day_of }

test "a required model with no phone plugged in stops the queue" {
  var lab = Lab(day_of([:sound]))
  for phone in Model.heron.phones() { expect lab.assign(phone, :drawer) }
  lab.run_until(clock.opening + 60)
  expect lab.ledger.waiting() == [1] and find(lab) == :no_phone(:heron)

  expect lab.set_required(:heron, false)
  lab.tick()
  expect lab.ledger.accepted_count == 1 and find(lab) is none
}

test "a bug that only one phone can see waits for a second phone" {
  var lab = Lab(day_of([:broken_on(:dodo)]))
  expect lab.assign(:dodo_1, :drawer) and lab.assign(:dodo_3, :drawer)
  lab.run_until(clock.opening + 120)
  snag = find(lab) else panic("there's no snag")
  expect snag == :one_witness(1, :dodo_2) and lab.ledger.removed.is_empty()

  expect lab.assign(snag.remedy(lab), :any_batch)
  expect find(lab) is none
  lab.run_until(clock.opening + 128)
  expect lab.ledger.removed == [1]
}

test "a second phone isn't asked for while another model has yet to report" {
  var lab = Lab(day_of([:broken]))
  expect lab.assign(:lark_2, :drawer) and lab.assign(:lark_3, :drawer)
  expect lab.set_required(:heron, false) and lab.set_required(:dodo, false)
  lab.run_until(clock.opening + 8)
  expect find(lab) == :one_witness(1, :lark_1)

  expect lab.set_required(:dodo, true)
  expect find(lab) is none
  lab.run_until(clock.opening + 16)
  expect lab.ledger.removed == [1]
}
