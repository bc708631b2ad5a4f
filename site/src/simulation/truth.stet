// What's really wrong with the changes. `changes` always has every change, in the order of their
// ids.
import ../rules/evidence { ChangeId }
import ../rules/phones { Model }
import ./records { Change }

// Whether a reliable phone of this model would fail the stack. A bug that got through while its
// model wasn't required is already known, and doesn't fail the changes that come after it.
pub fn breaks(stack: [ChangeId], accepted_count: Size, model: Model, changes: [Change]) -> Bool {
  stack[accepted_count..].any(id => match changes[id - 1].submission.defect {
    :sound => false
    :broken => true
    :broken_on(target) => target == model
    :clash(_) => partner_of(id, changes) is some(partner) and stack.has(partner)
  })
}

// The change that this one clashes with, once that has been submitted.
pub fn partner_of(id: ChangeId, changes: [Change]) -> ChangeId? {
  defect = changes[id - 1].submission.defect
  if defect is not :clash(_) { return none }
  changes.first_where(other => other.id != id and other.submission.defect == defect)?.id
}

// Whether this change and the one that it clashes with have both been submitted and settled.
pub fn is_pair_settled(id: ChangeId, changes: [Change]) -> Bool {
  partner = partner_of(id, changes) else return false
  changes[id - 1].fate != :waiting and changes[partner - 1].fate != :waiting
}

// Whether there's nothing wrong with the change on top of the stack, on any model.
pub fn is_innocent(stack: [ChangeId], changes: [Change]) -> Bool {
  not Model.all.any(model => breaks(stack, stack.size - 1, model, changes))
}
