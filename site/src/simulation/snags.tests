import ./clock
import ./helpers { day_of, lab_quarantining, put_in_drawer, submit_at }

test "a required model with no phone plugged in stops the queue" {
  var lab = Lab(day_of([:sound]))
  put_in_drawer(edit lab, Model.heron.phones())
  lab.run_until(clock.opening + 60)
  expect lab.ledger.waiting() == [1] and find(lab) == :no_phone(:heron)

  expect lab.set_required(:heron, false)
  lab.tick()
  expect lab.ledger.accepted_count == 1 and find(lab) is none
}

test "a bug that only one phone can see waits for a second phone" {
  var lab = Lab(day_of([:broken_on(:dodo)]))
  put_in_drawer(edit lab, [:dodo_1, :dodo_3])
  lab.run_until(clock.opening + 120)
  snag = find(lab) else panic("there's no snag")
  expect snag == :one_witness(1, :dodo_2) and lab.ledger.removed.is_empty()

  expect snag.phone_to_plug_in(lab) == :dodo_1 and lab.set_duty(:dodo_1, :any_batch)
  expect find(lab) is none
  lab.run_until(clock.opening + 128)
  expect lab.ledger.removed == [1]
}

test "a second phone isn't asked for while another model has yet to report" {
  var lab = Lab(day_of([:broken]))
  put_in_drawer(edit lab, [:lark_2, :lark_3])
  expect lab.set_required(:heron, false) and lab.set_required(:dodo, false)
  lab.run_until(clock.opening + 8)
  expect find(lab) == :one_witness(1, :lark_1)

  expect lab.set_required(:dodo, true)
  expect find(lab) is none
  lab.run_until(clock.opening + 16)
  expect lab.ledger.removed == [1]
}

test "a stand-in counts as a phone, and releasing the one that it replaces gives a second witness" {
  var lab = lab_quarantining([:lark_1])
  submit_at(edit lab, [0])
  submit_at(edit lab, [10], defect: :broken_on(:lark))
  put_in_drawer(edit lab, [:lark_2, :lark_3])
  expect find(lab) is none
  lab.run_until(clock.opening + 20)
  snag = find(lab) else panic("there's no snag")
  expect snag == :one_witness(2, :lark_4)
  expect snag.phone_to_plug_in(lab) == :lark_2 and snag.releases(lab) == [:lark_1]

  expect lab.release(:lark_1) and find(lab) is none
  lab.run_until(clock.opening + 24)
  expect lab.ledger.removed == [2]
}

test "a phone in quarantine is never offered to plug in, nor to release if it has no port" {
  var lab = lab_quarantining([:lark_1])
  submit_at(edit lab, [0, 10])
  put_in_drawer(edit lab, Model.lark.phones())
  snag = find(lab) else panic("there's no snag")
  expect snag == :no_phone(:lark)
    and snag.phone_to_plug_in(lab) == :lark_2
    and snag.releases(lab) == []
}
