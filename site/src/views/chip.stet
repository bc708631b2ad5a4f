// One change, drawn small. A click opens its file.
import icons { Icon }
import ../console
import ../rules/evidence { ChangeId }
import ../simulation/changes { Defect }
import ../simulation/score

pub view Chip(id: ChangeId) {
  change = console.lab.changes.get(id - 1) else return

  <button
    class="change"
    aria-label="Change {id}"
    class.accepted={change.fate is :accepted(_)}
    class.rejected={change.fate is :rejected(_)}
    class.wronged={score.is_innocent(change, console.lab)}
    class.withdrawn={change.fate == :withdrawn}
    data-tip={change.submission.title}
    on.click={console.inspect(id)}
  >
    "{id}"
    if console.has_xray { <DefectMark defect={change.submission.defect}/> }
  </button>
}

view DefectMark(defect: Defect) {
  match defect {
    :sound => {}
    :broken | :broken_on(_) => <span class="mark bug" role="img" aria-label="broken">
      <Icon name={icons.bug}/>
    </span>
    :clash(_) => <span class="mark clash" role="img" aria-label="half of a clash">
      <Icon name={icons.link}/>
    </span>
  }
}
