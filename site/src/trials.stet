// Replays the day under many policies, one at a time so that the page stays responsive.
import ./console
import ./rules/plan { Lookahead }
import ./simulation/replay { Setup, Trial }

data Basis { setup: Setup, lookahead: Lookahead }

// What `finished` was worked out from.
var tried_basis: Basis? = none
var finished: List<Trial> = []

live basis = Basis { setup: Setup.of(console.lab), lookahead: console.lab.policy.lookahead }
live policies = replay.trial_policies(@basis.lookahead)

// Trials of another day or another shelf are never shown.
pub live current: List<Trial> = if @tried_basis == @basis { @finished } else { [] }
pub live best = if @current.size == @policies.size { replay.best(@current) } else { none }

// The replays take a while, so they only run while a view that shows them has drawn this.
pub view Runner() {
  task run_trials {
    restart on @basis

    if @tried_basis != @basis {
      @tried_basis = @basis
      @finished = []
    }

    loop {
      await sleep(10ms)
      policy = @policies.get(@finished.size) else return
      @finished.push(Trial { policy, score: @basis.setup.replay(policy) })
    }
  }
}
