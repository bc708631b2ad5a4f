// The policy, when to quarantine a phone, and the models that a stack has to pass on.
import ../console
import ../rules/phones { Model }
import ../rules/plan { BatchSize, Lookahead, Policy, Retries }
import ../rules/quarantine { Limit }
import ../wording

pub view Settings() {
  live policy = console.lab.policy

  <section class="panel settings" aria-labelledby="settings-title">
    <header><h2 id="settings-title">"Your policy"</h2></header>
    <Dial
      label="Batch size"
      low={1}
      high={plan.max_batch_size}
      amount={@policy.batch_size}
      on.turn={console.set_policy(Policy { ..console.lab.policy, batch_size: BatchSize(value) })}
    >
      "New batches hold up to {@policy.batch_size.with_noun("change", "changes")}. "
      "Big ones take longer to split."
    </Dial>
    <Dial
      label="Retries"
      low={0}
      high={plan.max_retries}
      amount={@policy.retries}
      on.turn={console.set_policy(Policy { ..console.lab.policy, retries: Retries(value) })}
    >
      "A split takes {@policy.strikes_to_split().with_noun("failure", "failures")}. "
      "A rejection takes {@policy.strikes_to_reject()}, on at least two phones."
    </Dial>
    <Dial
      label="Batches at once"
      low={1}
      high={plan.max_lookahead}
      amount={@policy.lookahead}
      on.turn={console.set_policy(Policy { ..console.lab.policy, lookahead: Lookahead(value) })}
    >
      "More keep the phones busy, but one failure wastes more runs."
    </Dial>
    <AlarmLimit/>
    <RequiredModels/>
  </section>
}

view Dial(label: Str, low: Int, high: Int, amount: Int, on.turn: Int, children: view()) {
  <label class="dial">
    <span>{label}<b>"{amount}"</b></span>
    <input
      type="range"
      aria-label={label}
      min={low}
      max={high}
      value={amount}
      on.input={on.turn(value)}
    />
    <small>children()</small>
  </label>
}

view AlarmLimit() {
  <label class="limit">
    <span>"Quarantine after"</span>
    // Never is 0, which isn't a Limit.
    <select
      aria-label="Quarantine after"
      value={Int(console.lab.alarm_limit else 0)}
      on.change={console.set_alarm_limit(Limit.of(value))}
    >
      <option value="0">"Never"</option>
      for limit in 1..=quarantine.max_limit {
        <option value="{limit}">{wording.of_alarms(limit)}</option>
      }
    </select>
    <small>"Phones are checked at each acceptance."</small>
  </label>
}

view RequiredModels() {
  live required = console.lab.ledger.required

  <fieldset>
    <legend>"Required models"</legend>
    for model in Model.all {
      <label>
        <input
          type="checkbox"
          checked={@required.has(model)}
          disabled={@required == [model]}
          on.change={console.set_required(model, checked)}
        />
        {model.title}
      </label>
    }
  </fieldset>
}
