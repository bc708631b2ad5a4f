// Replays the day under many policies, one at a time so that the page stays responsive.
import ./console
import ./rules/plan { Policy }
import ./simulation/advice { Trial }
import ./simulation/replay { Script }

// Trials are kept under their script, so those of another day or another shelf are never shown.
var finished = Map<Script, List<Trial>>()

pub live as_set = Script.as_set(console.lab)
pub live as_played = Script.as_played(console.lab)

// These two are for "What if?", and the third is for the closing report.
pub live current = trials_of(@as_set)
pub live best = best_of(@as_set)
pub live hindsight = best_of(@as_played)

fn trials_of(script: Script) -> List<Trial> { @finished.get(script) else [] }

fn next_policy(script: Script) -> Policy? {
  advice.trial_policies(script.lookahead).get(trials_of(script).size)
}

fn best_of(script: Script) -> Trial? {
  if next_policy(script) is none { advice.best(trials_of(script)) } else { none }
}

// The replays take a while, so they only run while a view that shows them has drawn this.
pub view Runner(script: Script) {
  task run_trials {
    restart on script

    @finished.retain((tried, _) => tried == @as_set or tried == @as_played)
    loop {
      await sleep(10ms)
      policy = next_policy(script) else return
      @finished.get_or_insert(script, []).push(Trial { policy, score: script.replay(policy) })
    }
  }
}
