// One change's file: its verdict, the evidence for that, and every run that included it.
import icons { Icon }
import widgets/dialog { Dialog }
import ../console
import ../rules/evidence { ChangeId, Result }
import ../simulation/clock { duration_text, time_text }
import ../simulation/records { Change, Run }
import ../wording

pub view Inspector(id: ChangeId) {
  change = console.lab.changes.get(id - 1) else return

  <Dialog class="inspector" aria-labelledby="inspector-title" on.close={console.close_dialog()}>
    <hgroup>
      <h2 id="inspector-title">"#{id} {change.submission.title}"</h2>
      <p id="byline">
        "{change.submission.author} submitted it at {time_text(change.submission.at)}. "
        "Its wait: {duration_text(change.wait(console.lab.now))}."
      </p>
    </hgroup>
    <Verdict change={change}/>
    if console.has_xray or change.fate != :waiting {
      <p class="truth">
        <Icon name={icons.scan_eye}/>
        <span id="truth">{wording.of_truth(change, console.lab, console.has_xray)}</span>
      </p>
    }
    <Runs id={id}/>
    <footer>
      if change.fate == :waiting and not console.is_closed {
        <button class="danger" on.click={console.withdraw(id)}>"Withdraw it"</button>
      }
      <button autofocus on.click={console.close_dialog()}>"Close"</button>
    </footer>
  </Dialog>
}

view Verdict(change: Change) {
  live left_at = time_text(change.left_at else console.lab.now)

  match change.fate {
    :waiting => <div class="verdict">
      <p>"It's waiting. Withdrawing it would void every run that includes it."</p>
    </div>
    :withdrawn => <div class="verdict"><p>"You withdrew it at {@left_at}."</p></div>
    :accepted(index) => {
      acceptance = console.lab.ledger.acceptances.get(index) else return

      <div class="verdict pass">
        <p>
          "Accepted at {@left_at}. The exact stack, {wording.of_stack(acceptance.stack, acceptance.first)}, "
          "passed on every required model."
        </p>
        <Witnesses results={acceptance.passes}/>
      </div>
    }
    :rejected(index) => {
      rejection = console.lab.ledger.rejections.get(index) else return

      <div class="verdict fail">
        <p>
          "Rejected at {@left_at}. With only accepted changes under it, it failed on more than one phone."
        </p>
        <Witnesses results={rejection.failures}/>
      </div>
    }
  }
}

view Witnesses(results: List<Result>) {
  <ul class="witnesses">
    for witness in results key witness.run {
      run = console.lab.runs.get(witness.run) else continue

      <li>
        <Icon name={if witness.is_pass { icons.check } else { icons.x }}/>
        "{witness.phone.title} at {time_text(run.end)}"
      </li>
    }
  </ul>
}

view Runs(id: ChangeId) {
  live runs = console.lab.runs.filter(run => run.changes.has(id))

  <h3>"It has been in {@runs.size.with_noun("run", "runs")}"</h3>
  if not @runs.is_empty() {
    <ol class="runs" tabindex="0" aria-label="Runs">
      for run in @runs { <RunLine run={run}/> }
    </ol>
  }
}

view RunLine(run: Run) {
  <li class="{run.outcome.name}" class.void={run.is_wasted()}>
    <span class="at">{time_text(run.start)}</span>
    <span>{run.phone.title}</span>
    <span class="at">{wording.span(run.changes)}</span>
    <span class="outcome">{wording.of_outcome(run, console.has_xray)}</span>
  </li>
}
