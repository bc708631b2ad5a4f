// What the lab would overlook if a required model were dropped now.
import ../rules/evidence { Result }
import ../rules/ledger { Ledger }
import ../rules/phones { Model }
import ./lab { Lab }

// The failures on this model that still count against the shortest waiting stack that has any.
pub fn find(lab: Lab, model: Model) -> List<Result> {
  spec standing = lab.ledger.results.filter(kept => still_counts(kept, model, lab.ledger))
  claim result.is_empty() == (lab.is_closed() or standing.is_empty())
  claim every shown in result { standing.has(shown) }
  claim every shown in result {
    every other in standing {
      other.stack.size > shown.stack.size or (other.stack == shown.stack and result.has(other))
    }
  }

  if lab.is_closed() or not lab.ledger.required.has(model) { return [] }
  failures = lab.ledger.results.filter(
    kept => not kept.is_pass
      and kept.phone.model == model
      and not evidence.has_passed(kept.stack, model, lab.ledger.results)
  )
  shortest = failures.min_by(failure => failure.stack.size) else return []
  failures.filter(failure => failure.stack == shortest.stack)
}

// A failure counts for as long as it's one of the strikes that a rejection could rest on.
spec fn still_counts(kept: Result, model: Model, ledger: Ledger) -> Bool {
  kept.phone.model == model
    and evidence.strikes(kept.stack, ledger.required, ledger.results).has(kept)
}
