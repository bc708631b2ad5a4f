// One change's file: its verdict, the evidence for that, and every run that included it.
import icons { Icon }
import page
import widgets/dialog { Dialog }
import ../console
import ../rules/evidence { ChangeId, Result }
import ../simulation/clock { duration_text, time_text }
import ../simulation/records { Change, Run }
import ../wording
import ./withdraw_button { WithdrawButton }

pub view Inspector(id: ChangeId) {
  change = console.lab.changes.get(id - 1) else return

  <Dialog
    class="inspector"
    aria-labelledby="inspector-title"
    on.close={close(id)}
    on.pointerdown={withdraw_button.hear_press(event)}
  >
    <hgroup>
      <h2 id="inspector-title">"#{id} {change.submission.title}"</h2>
      <p id="byline">
        "{change.submission.author} submitted it at {time_text(change.submission.at)}. "
        "Its wait: {duration_text(change.wait(console.lab.now))}."
      </p>
    </hgroup>
    // The key starts each change at its verdict, however far the one before was scrolled.
    <div class="evidence" key={id}>
      <Verdict change={change}/>
      <OtherTries change={change}/>
      if console.has_xray or change.fate != :waiting {
        <p class="truth">
          <Icon name={icons.scan_eye}/>
          <span id="truth">{wording.of_truth(change, console.lab, console.has_xray)}</span>
        </p>
      }
      <Runs id={id}/>
    </div>
    <footer>
      if change.fate == :waiting and not console.is_closed {
        <WithdrawButton id={id} on.heard={focus_close()}/>
      }
      if console.lab.can_request_try(id) {
        <button on.click={try_again(id)}>"Try it again"</button>
      }
      <button id="inspector-close" autofocus on.click={close(id)}>"Close"</button>
    </footer>
  </Dialog>
}

fn try_again(id: ChangeId) {
  if console.request_try(id) is some(new_try) { show_try(new_try) }
}

fn show_try(id: ChangeId) {
  console.inspect(id)
  focus_close()
}

// The dialog's other controls go once they're used, and "Close" is the one that's always harmless.
fn focus_close() { Window.focus("inspector-close") }

// The browser gives the focus back to the chip that opened the dialog, which may be another try's,
// unless a withdrawal has taken that away.
action close(id: ChangeId) {
  restart if running

  console.close_dialog()
  await next_draw()
  if Window.find(".change", "").any(((_, has_focus)) => has_focus) { return }
  settled = "#settled .change[aria-label='Change {id}']"
  if is_in_sight(settled) { Window.focus_match(settled, 0) } else { Window.focus("queue") }
}

// The lane of settled changes always has room for its last chip, and clips others at its left end.
fn is_in_sight(chip: Str) -> Bool {
  if not Window.find("{chip}:last-child", "").is_empty() { return true }
  page.rect(chip) is some(box) and page.rect("#settled .chips") is some(lane) and box.x >= lane.x
}

view Verdict(change: Change) {
  live left_at = time_text(change.left_at else console.lab.now)

  match change.fate {
    :waiting => <div class="verdict">
      <p>"It's waiting. Withdrawing it would void every run that includes it."</p>
    </div>
    :withdrawn => <div class="verdict"><p>"You withdrew it at {@left_at}."</p></div>
    :accepted(index) => {
      acceptance = console.lab.ledger.acceptances.get(index) else return

      <div class="verdict pass">
        <p>
          "Accepted at {@left_at}. The exact stack, {wording.of_stack(acceptance.stack, acceptance.first)}, "
          "passed on every required model."
        </p>
        <Witnesses results={acceptance.passes}/>
      </div>
    }
    :rejected(index) => {
      rejection = console.lab.ledger.rejections.get(index) else return

      <div class="verdict fail">
        <p>
          "Rejected at {@left_at}. With only accepted changes under it, it failed on more than one phone."
        </p>
        <Witnesses results={rejection.failures}/>
      </div>
    }
  }
}

view OtherTries(change: Change) {
  if change.previous_try is some(earlier) {
    <p class="other-try">
      "It's a new try of "
      <TryLink id={earlier}/>
      if change.is_requested {
        ". You asked for this try."
      } else {
        ", whose rejection lost a witness to quarantine."
      }
    </p>
  }
  if change.next_try is some(later) {
    <p class="other-try">
      if console.lab.change(later).is_requested {
        "You asked for it to be tried again, as "
      } else {
        "Its rejection lost a witness to quarantine, so it was tried again as "
      }
      <TryLink id={later}/>"."
    </p>
  }
}

view TryLink(id: ChangeId) {
  <button class="link" on.click={show_try(id)}>"#{id}"</button>
}

view Witnesses(results: List<Result>) {
  <ul class="witnesses">
    for witness in results key witness.run {
      run = console.lab.runs.get(witness.run) else continue

      <li>
        <Icon name={if witness.is_pass { icons.check } else { icons.x }}/>
        "{witness.phone.title} at {time_text(run.end)}"
      </li>
    }
  </ul>
}

view Runs(id: ChangeId) {
  live runs = console.lab.runs.filter(run => run.changes.has(id))

  <h3>"It has been in {@runs.size.with_noun("run", "runs")}"</h3>
  if not @runs.is_empty() {
    <ol class="runs" tabindex="0" aria-label="Runs">
      for run in @runs { <RunLine run={run}/> }
    </ol>
  }
}

view RunLine(run: Run) {
  <li class="{run.outcome.name}" class.void={run.is_wasted()}>
    <span class="at">{time_text(run.start)}</span>
    <span>{run.phone.title}</span>
    <span class="at">{wording.span(run.changes)}</span>
    <span class="outcome">{wording.of_outcome(run, console.has_xray)}</span>
  </li>
}
