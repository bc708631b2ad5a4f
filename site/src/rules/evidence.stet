// Test results, and the verdicts that rest on them. A verdict can't be built without its evidence.
import ./phones { Model, Phone }

pub type ChangeId = Int

// Every change that's in one build of the app, from the bottom up, including the accepted ones.
pub type Stack = List<ChangeId>

pub data Result { run: Size, phone: Phone, stack: Stack, is_pass: Bool }

// The changes in `stack` from position `first` upward were accepted together.
pub type Acceptance {
  pub readonly stack: Stack,
  pub readonly first: Size,
  pub readonly required: List<Model>,
  pub readonly passes: List<Result>,
}
  claim not @required.is_empty()
  claim every model in @required {
    any pass in @passes {
      pass.is_pass and pass.phone.model == model and pass.stack == @stack
    }
  }

// Returns none unless this very stack has passed on each required model.
pub fn Acceptance.of(
  stack: [ChangeId],
  first: Size,
  required: [Model],
  results: [Result],
) -> Acceptance? {
  require not required.is_empty()
  claim (result is not none) == every model in required {
    any pass in results {
      pass.is_pass and pass.phone.model == model and pass.stack == stack
    }
  }

  claim if result is some(made) {
    made.stack == stack
      and made.first == first
      and made.required == required
      and every pass in made.passes { results.has(pass) }
  }

  passes = results.filter(other => other.is_pass and other.stack == stack)
  if not required.all(model => passes.any(pass => pass.phone.model == model)) { return none }
  Acceptance { stack, first, required, passes }
}

// The change on top of `stack` was rejected.
pub type Rejection { pub readonly stack: Stack, pub readonly failures: List<Result> }
  claim every failure in @failures { not failure.is_pass and failure.stack == @stack }
  claim any one in @failures {
    any other in @failures { one.phone != other.phone }
  }

// Returns none unless the strikes against this very stack come from two different phones.
pub fn Rejection.of(stack: [ChangeId], required: [Model], results: [Result]) -> Rejection? {
  claim (result is not none) == has_two_phones(strikes(stack, required, results))
  claim if result is some(made) {
    made.stack == stack and every failure in made.failures { results.has(failure) }
  }

  failures = strikes(stack, required, results)
  if not has_two_phones(failures) { return none }
  Rejection { stack, failures }
}

pub fn has_passed(stack: [ChangeId], model: Model, results: [Result]) -> Bool {
  claim result == any pass in results {
    pass.is_pass and pass.phone.model == model and pass.stack == stack
  }

  results.any(other => other.is_pass and other.phone.model == model and other.stack == stack)
}

// The failures that still stand in a stack's way. A flaky phone only ever fails, so one pass on a
// model shows that the model's failures were false.
pub fn strikes(stack: [ChangeId], required: [Model], results: [Result]) -> List<Result> {
  claim every strike: Result {
    result.has(strike)
      == (results.has(strike)
        and not strike.is_pass
        and strike.stack == stack
        and required.has(strike.phone.model)
        and every pass in results {
          not pass.is_pass or pass.phone.model != strike.phone.model or pass.stack != stack
        })
  }

  unpassed = required.filter(model => not has_passed(stack, model, results))
  results.filter(
    other => not other.is_pass and unpassed.has(other.phone.model) and other.stack == stack
  )
}

pub fn has_two_phones(results: [Result]) -> Bool {
  claim result == any one in results {
    any other in results { one.phone != other.phone }
  }

  results.any(other => other.phone != results[0].phone)
}
