// What's really wrong with the changes. `changes` always has every change, in the order of their
// ids.
import ../rules/evidence { ChangeId }
import ../rules/phones { Model }
import ./records { Change }

// Whether a reliable phone of this model would fail the stack. A bug that got through while its
// model wasn't required is already known, and doesn't fail the changes that come after it.
pub fn breaks(stack: [ChangeId], accepted_count: Size, model: Model, changes: [Change]) -> Bool {
  stack[accepted_count..].any(id => match changes[id - 1].submission.defect {
    :sound => false
    :broken => true
    :broken_on(target) => target == model
    // No stack has two tries of one submission, so this can only find a try of the other half.
    :clash(pair) =>
      stack.any(other => other != id and changes[other - 1].submission.defect == :clash(pair))
  })
}

// The latest try of the submission that this change clashes with, once that has been submitted.
pub fn partner_of(id: ChangeId, changes: [Change]) -> ChangeId? {
  half = changes[id - 1]
  if half.submission.defect is not :clash(_) { return none }
  changes.last_where(
    other => other.serial != half.serial and other.submission.defect == half.submission.defect
  )?.id
}

// Whether both halves of this change's clash have been submitted, and neither has a try waiting.
pub fn is_pair_settled(id: ChangeId, changes: [Change]) -> Bool {
  defect = changes[id - 1].submission.defect
  partner_of(id, changes) is not none
    and not changes.any(other => other.fate == :waiting and other.submission.defect == defect)
}

// Whether there's nothing wrong with the change on top of the stack, on any model.
pub fn is_top_faultless(stack: [ChangeId], changes: [Change]) -> Bool {
  not Model.all.any(model => breaks(stack, stack.size - 1, model, changes))
}
