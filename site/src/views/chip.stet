// One change, drawn small.
import ../console
import ../rules/evidence { ChangeId }

pub view Chip(id: ChangeId) {
  change = console.lab.changes.get(id - 1) else return

  <span
    class="change"
    class.accepted={change.fate is :accepted(_)}
    class.rejected={change.fate is :rejected(_)}
    class.withdrawn={change.fate == :withdrawn}
    data-tip={change.submission.title}
  >
    "{id}"
  </span>
}
