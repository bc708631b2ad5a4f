// Test results, and the verdicts that rest on them. A verdict can't be built without its evidence.
import ./phones { Model, Phone }

pub type ChangeId = Int

// Every change that's in one build of the app, from the bottom up, including the accepted ones.
pub type Stack = List<ChangeId>

pub data Result { run: Size, phone: Phone, stack: Stack, is_pass: Bool }

// The changes in `stack` from position `first` upward were accepted together.
pub type Acceptance {
  pub readonly stack: Stack,
  pub readonly first: Size,
  pub readonly required: List<Model>,
  pub readonly passes: List<Result>,
}
  claim not @required.is_empty()
  claim every model in @required {
    any pass in @passes {
      pass.is_pass and pass.phone.model == model and pass.stack == @stack
    }
  }

// Returns none unless this very stack has passed on each required model.
pub fn Acceptance.of(
  stack: [ChangeId],
  first: Size,
  required: [Model],
  results: [Result],
) -> Acceptance? {
  require not required.is_empty()
  claim (result is not none) == every model in required {
    any pass in results {
      pass.is_pass and pass.phone.model == model and pass.stack == stack
    }
  }

  claim if result is some(made) {
    made.stack == stack
      and made.first == first
      and made.required == required
      and every pass in made.passes { results.has(pass) }
  }

  passes = results.filter(other => other.is_pass and other.stack == stack)
  if not required.all(model => passes.any(pass => pass.phone.model == model)) { return none }
  Acceptance { stack, first, required, passes }
}
