// All of the day's changes, to sort, search and open.
import fields
import extra/data_table { DataTable }
import ../console
import ../simulation/clock
import ../simulation/lab { Lab }
import ../simulation/records { Change }
import ../simulation/score
import ./chip { Chip }

data Row { id: Int, title: Text, author: Text, submitted: Text, wait: Int, verdict: Text }
Row is fields.Fields

fn row_of(change: Change, lab: Lab) -> Row {
  Row {
    id: change.id,
    title: change.submission.title,
    author: change.submission.author,
    submitted: clock.time_text(change.submission.at),
    wait: change.wait(lab.now),
    verdict: match change.fate {
      :waiting => "Waiting"
      :accepted(_) => if score.is_shipped_bug(change) { "Accepted with a bug" } else { "Accepted" }
      :rejected(_) if change.next_try is not none => "Rejected, tried again"
      :rejected(_) => if score.is_innocent(change, lab) {
        "Rejected, but innocent"
      } else {
        "Rejected"
      }
      :withdrawn => "Withdrawn"
    },
  }
}

pub view ChangeTable() {
  live rows = console.lab.changes.map(change => row_of(change, console.lab))
  live columns = [
    data_table.column("id", "No.", width: 72),
    data_table.column("title", "Title"),
    data_table.column("author", "Author", width: 84),
    data_table.column("submitted", "Sent", width: 72),
    data_table.column("wait", "Wait", width: 80, numeric: true, searchable: false),
    data_table.column("verdict", "Verdict", filter: true, width: 204),
  ]
  live table = data_table.table(@rows, row => "{row.id}", @columns, is_paged: false)

  <DataTable
    table={@table}
    label="Changes"
    empty="Nothing has been submitted yet."
    style.max-height="19rem"
  >
    view cell(row, field) {
      match field {
        "id" => <Chip id={row.id}/>
        "wait" => "{clock.duration_text(row.wait)}"
        else => "{@table.cell_text(row, field)}"
      }
    }
  </DataTable>
}
