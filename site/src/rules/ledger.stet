// The ledger says which changes are accepted, which are waiting, and which results still count.
// Nothing else can accept or remove a change, so the lab's rules hold whatever its scheduler does.
import ./evidence { Acceptance, ChangeId, Rejection, Result, Stack }
import ./phones { Model, Phone }

pub type Ledger {
  // The accepted changes, and then the waiting ones. A stack is some of these, from the bottom.
  pub readonly line: Stack = [],
  pub readonly accepted_count: Size = 0,
  pub readonly required: List<Model>,
  pub readonly results: List<Result> = [],
  pub readonly acceptances: List<Acceptance> = [],
  pub readonly rejections: List<Rejection> = [],
  // The changes that were rejected or withdrawn.
  pub readonly removed: List<ChangeId> = [],
  pub readonly next_id: ChangeId = 1,
}
  claim @accepted_count <= @line.size and not @required.is_empty()
  // Every accepted change belongs to an acceptance, whose stack is exactly what was accepted.
  claim every position in 0..@accepted_count {
    any acceptance in @acceptances { acceptance.first <= position < acceptance.stack.size }
  }
  claim every acceptance in @acceptances {
    acceptance.first < acceptance.stack.size <= @accepted_count
      and acceptance.stack == @line[..acceptance.stack.size]
  }
  // A rejected change is out of the queue, and had only accepted changes under it.
  claim every rejection in @rejections {
    rejection.stack.last() is some(change)
      and @removed.has(change)
      and rejection.stack.size - 1 <= @accepted_count
      and rejection.stack == @line[..rejection.stack.size - 1] + [change]
  }
  // A result that counts is about a stack that could still be accepted.
  claim every kept in @results {
    @accepted_count < kept.stack.size <= @line.size and kept.stack == @line[..kept.stack.size]
  }
  // No result that counts includes a removed change, and a removed change never comes back.
  claim every change in @removed {
    every kept in @results { not kept.stack.has(change) }
  }
  claim every change in @removed { change < @next_id and not @line.has(change) }
  claim every change in @line { change < @next_id }
  claim every later in 0..@line.size {
    every earlier in 0..later { @line[earlier] < @line[later] }
  }
  // What's accepted stays accepted.
  claim every method {
    old @accepted_count <= @accepted_count
      and @line[..old @accepted_count] == old @line[..old @accepted_count]
  }
  // No result counts unless it was reported, and no change is lost without a rejection or a
  // withdrawal.
  claim every method except [record] {
    every kept in @results { (old @results).has(kept) }
  }
  claim every method except [reject_front, withdraw, remove_at] {
    every change in old @line { @line.has(change) }
  }
  // A result goes on counting until one of its changes is removed or all of them are accepted. The
  // exceptions are a failure on a model that an acceptance didn't require, and one that's
  // forgotten.
  claim every method except [forget_failures] {
    every kept in old @results {
      @results.has(kept)
        or (any change in @removed { kept.stack.has(change) })
        or kept.stack.size <= @accepted_count
        or (@accepted_count > old @accepted_count
          and not kept.is_pass
          and not (old @required).has(kept.phone.model))
    }
  }
  // Only the owner's choice changes the required models.
  claim every method except [set_required] { @required == old @required }
  // Whichever method accepts a stack, it had passed on every model that was required just then.
  claim every method {
    if @accepted_count > old @accepted_count {
      every model in old @required {
        any kept in old @results {
          kept.is_pass and kept.phone.model == model and kept.stack == @line[..@accepted_count]
        }
      }
    }
  }
  // No failure that still counts afterward can be the accepted changes' fault, since they passed on
  // its model.
  claim every method {
    if @accepted_count > old @accepted_count {
      every kept in @results {
        kept.is_pass
          or evidence.has_passed(@line[..@accepted_count], kept.phone.model, old @results)
      }
    }
  }
  // An acceptance is never rewritten. A new one starts where the last ended, names the models that
  // were required, and cites only results that counted.
  claim every method {
    @acceptances.starts_with(old @acceptances)
      and every made in @acceptances[old @acceptances.size..] {
        made.first == old @accepted_count
          and made.stack.size == @accepted_count
          and made.required == old @required
          and every pass in made.passes { (old @results).has(pass) }
      }
  }
  // Nor is a rejection rewritten. A new one is of the front change, cites only results that
  // counted, and never throws out a change that has passed there on every required model.
  claim every method {
    @rejections.starts_with(old @rejections) and every made in @rejections[old @rejections.size..] {
      old @is_current(made.stack)
        and made.stack.size == old @accepted_count + 1
        and every failure in made.failures { (old @results).has(failure) }
        and any model in old @required { not evidence.has_passed(made.stack, model, old @results) }
    }
  }
  // Every change that leaves the line is remembered, which is what keeps it and its results out.
  claim every method {
    every change in old @line + old @removed { @line.has(change) or @removed.has(change) }
  }
  // Unless it's withdrawn, a change that leaves the line has a rejection to show for it.
  claim every pub method except [withdraw] {
    every change in old @line {
      @line.has(change) or any rejection in @rejections { rejection.stack.last() == change }
    }
  }

pub fn Ledger.new(required: [Model] = Model.all) -> Ledger {
  require not required.is_empty()
  claim result.line.is_empty() and result.results.is_empty()
  claim result.required == required

  Ledger { required }
}

pub fn Ledger.waiting(self) -> [ChangeId] { @line[@accepted_count..] }

// Whether this stack could still be accepted, just as it is.
pub fn Ledger.is_current(self, stack: [ChangeId]) -> Bool {
  @accepted_count < stack.size <= @line.size and stack == @line[..stack.size]
}

// Puts a new change at the back of the queue. Changes are numbered from 1.
pub fn Ledger.submit(edit self) -> ChangeId {
  claim identical(self, Ledger { ..old self, line: @line, next_id: @next_id })
  claim @line == old @line + [result]

  @line.push(@next_id)
  @next_id += 1
  @next_id - 1
}

// Returns false, and ignores the result, if its stack is out of date.
pub fn Ledger.record(edit self, reported: Result) -> Bool {
  claim result == old @is_current(reported.stack)
  claim identical(self, Ledger { ..old self, results: @results })
  claim if result { @results == old @results + [reported] } else { @results == old @results }

  if not @is_current(reported.stack) { return false }
  @results.push(reported)
  true
}

// Returns false if that would leave no model required.
pub fn Ledger.set_required(edit self, model: Model, is_required: Bool) -> Bool {
  claim result == (is_required or any other in old @required { other != model })
  claim identical(self, Ledger { ..old self, required: @required })
  claim if result { @required.has(model) == is_required } else { @required == old @required }
  claim every other: Model {
    other == model or @required.has(other) == old @required.has(other)
  }

  var models = @required.filter(other => other != model)
  if is_required { models.push(model) }
  if models.is_empty() { return false }
  @required = models
  true
}

// Accepts every waiting change in the stack of this height, if it has passed on each required
// model.
pub fn Ledger.accept(edit self, height: Size) -> Bool {
  require @accepted_count < height <= @line.size
  claim result == every model in old @required {
    any kept in old @results {
      kept.is_pass and kept.phone.model == model and kept.stack == old @line[..height]
    }
  }

  claim if result { @accepted_count == height } else { identical(self, old self) }
  claim if result {
    @results == old @results.filter(
      kept => kept.stack.size > height and (kept.is_pass or (old @required).has(kept.phone.model))
    )
  }

  claim @line == old @line and @required == old @required

  acceptance =
    Acceptance.of(@line[..height], @accepted_count, @required, @results) else return false
  @acceptances.push(acceptance)
  @accepted_count = height

  // A failure on a model that isn't required may be the fault of a change that has just got
  // through. It mustn't count against a later change if that model is required again.
  @results.retain(
    kept => kept.stack.size > height and (kept.is_pass or @required.has(kept.phone.model))
  )
  true
}

// The phone is no longer trusted, so its failures stop counting. A flaky phone never passes a bad
// stack, so its passes stay.
pub fn Ledger.forget_failures(edit self, phone: Phone) {
  claim identical(self, Ledger { ..old self, results: @results })
  claim @results == old @results.filter(kept => kept.is_pass or kept.phone != phone)

  @results.retain(kept => kept.is_pass or kept.phone != phone)
}

pub fn Ledger.has_passed(self, height: Size, model: Model) -> Bool {
  evidence.has_passed(@line[..height], model, @results)
}

pub fn Ledger.strikes(self, height: Size) -> List<Result> {
  require height <= @line.size

  evidence.strikes(@line[..height], @required, @results)
}

// Rejects the change at the front of the queue, if it has failed on two different phones with only
// accepted changes under it. Any other change might be failing because of one below it.
pub fn Ledger.reject_front(edit self) -> Bool {
  require @accepted_count < @line.size
  spec alone = old @line[..old @accepted_count + 1]
  spec front = old @line[old @accepted_count]
  claim result == evidence.has_two_phones(old @strikes(old @accepted_count + 1))
  claim if result {
    any one in old @results {
      any other in old @results {
        one.phone != other.phone
          and not one.is_pass
          and not other.is_pass
          and one.stack == alone
          and other.stack == alone
      }
    }
  }

  claim if result { @removed == old @removed + [front] } else { identical(self, old self) }

  claim if result {
    @results == old @results.filter(kept => not kept.stack.has(front))
  }

  claim if result {
    @line == old @line[..old @accepted_count] + old @line[old @accepted_count + 1..]
      and @rejections.size == old @rejections.size + 1
  }

  claim every other in old @line { other == front or @line.has(other) }

  // A change that has passed there on every required model is never thrown out.
  claim if result {
    any model in old @required { not evidence.has_passed(alone, model, old @results) }
  }

  rejection = Rejection.of(@line[..@accepted_count + 1], @required, @results) else return false
  @remove_at(@accepted_count)
  @rejections.push(rejection)
  true
}

// Takes a change out at the owner's wish. Returns false if it isn't waiting.
pub fn Ledger.withdraw(edit self, change: ChangeId) -> Bool {
  claim result == old @waiting().has(change)
  claim if result { @removed == old @removed + [change] } else { identical(self, old self) }
  claim if result {
    @results == old @results.filter(kept => not kept.stack.has(change))
  }

  claim every other in old @line { other == change or @line.has(other) }
  claim identical(self, Ledger { ..old self, line: @line, results: @results, removed: @removed })

  position = @waiting().find(change) else return false
  @remove_at(@accepted_count + position)
  true
}

fn Ledger.remove_at(edit self, position: Size) {
  require @accepted_count <= position < @line.size

  change = @line.remove(position)
  @removed.push(change)
  @results.retain(kept => not kept.stack.has(change))
}
