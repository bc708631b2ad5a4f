// The queue, drawn as a staircase. Each step is a batch, resting on the batches that it hopes will
// pass.
import icons { Icon }
import ../console
import ../simulation/progress { Check, Progress }
import ./chip { Chip }
import ./report { Report }
import ./snag_alert { SnagAlert }
import ./submit_menu { SubmitMenu }

const settled_shown = 21
const unbatched_shown = 19

// A stair has room for its label when it stands for this many changes.
const least_labeled = 3

pub view Stacks() {
  <section id="queue" tabindex="-1" class="panel stacks" aria-labelledby="stacks-title">
    <header>
      <h2 id="stacks-title">"The queue"</h2>
      <p>"Each batch is tested on top of the ones ahead of it. Click a change for its story."</p>
      <SubmitMenu/>
    </header>
    <SnagAlert/>
    <Settled/>
    if console.is_closed {
      <Report/>
    } else {
      <Batches/>
      <Unbatched/>
    }
  </section>
}

view Batches() {
  live batches = progress.of_batches(console.lab)

  <div class="under-test">
    <ol id="batches">
      for batch in @batches { <BatchRow batch={batch}/> }
      if @batches.is_empty() { <li class="nothing">"No batch is being tested."</li> }
    </ol>
    <ExtraRows/>
  </div>
}

view ExtraRows() {
  (batches, limit) = (console.lab.plan.batches, console.lab.policy.lookahead)

  if batches.size <= limit { return }

  rule = "“Batches at once” ({limit}) only holds back new batches"

  <p id="extra-rows">
    if batches.any(batch => batch.is_split) {
      "{batches.size} rows: a split adds one, and {rule}."
    } else {
      "{batches.size} rows: {rule}, and these were cut before you lowered it."
    }
  </p>
}

view Settled() {
  live ids = progress.last_settled(console.lab, settled_shown)

  <div class="lane" id="settled">
    <h3>"Settled"</h3>
    <div class="chips">
      for id in @ids { <Chip id={id}/> }
      if @ids.is_empty() { <small>"Nothing has been settled yet."</small> }
    </div>
  </div>
}

view Unbatched() {
  live ids = progress.unbatched(console.lab).map(id => id)

  <div class="lane" id="unbatched">
    <h3>"Up next"</h3>
    <div class="chips">
      for id in @ids[..min(@ids.size, unbatched_shown)] { <Chip id={id}/> }
      if @ids.is_empty() { <small>"Nothing is waiting for a batch."</small> }
    </div>
    if not @ids.is_empty() { <small>"{@ids.size} in line"</small> }
  </div>
}

view BatchRow(batch: Progress) {
  <li class="lane batch {batch.stage.name}">
    <span class="stage" tabindex="0" data-tip={batch.stage.detail}>{batch.stage.title}</span>
    <div class="stair">
      if batch.assumed > 0 {
        <span class="assumed" style.--count={batch.assumed}>
          if batch.assumed >= least_labeled { "assumes {batch.assumed} will pass" }
        </span>
      }
      <div class="chips">
        for id in batch.changes { <Chip id={id}/> }
      </div>
    </div>
    <div class="checks">
      for check in batch.checks { <Lamp check={check}/> }
    </div>
  </li>
}

// It shows the phone that's testing the batch on this model, or else how that went.
view Lamp(check: Check) {
  run = if check.run is some(id) { console.lab.runs.get(id) } else { none }

  <span
    class="lamp"
    class.running={run is not none}
    class.passed={check.has_passed}
    class.struck={check.strikes > 0}
    style.--done="{run?.percent_done(console.lab.now) else 0}%"
  >
    if check.has_passed {
      <Icon name={icons.check}/><span class="sr-only">"Passed on "</span>
    }
    if check.strikes > 0 {
      <Icon name={icons.x}/><span class="sr-only">"Failed on "</span>
    }
    {run?.phone.title else check.model.title}
    if check.strikes > 1 { <small>" ×{check.strikes}"</small> }
  </span>
}
