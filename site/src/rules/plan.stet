// The plan cuts the queue into batches, and decides which of them each phone should test next.
// It only proposes verdicts. The ledger refuses any that the evidence doesn't support.
import ./ledger { Ledger }
import ./evidence
import ./phones { Model, Phone }
import ./shelf { Duty }

pub const max_batch_size = 12
pub const max_retries = 3
pub const max_lookahead = 4

pub type BatchSize = Int where 1 <= it <= max_batch_size
pub type Retries = Int where 0 <= it <= max_retries
pub type Lookahead = Int where 1 <= it <= max_lookahead

// `lookahead` is how many batches may be stacked up at once.
pub data Policy { batch_size: BatchSize = 4, retries: Retries = 0, lookahead: Lookahead = 3 }

// A batch is the changes from `first` up to `height` in the ledger's line. It's tested on top of
// all the changes below it, in the hope that those will pass.
pub data Batch { first: Size, height: Size, is_split: Bool = false } where first < height

pub fn Batch.size(self) -> Int { @height - @first }

// A stack that a phone of this model is testing now.
pub data Job { height: Size, model: Model }

pub type Verdict = accept(height: Size) | reject_front | split_front

pub type Plan { pub readonly batches: List<Batch> = [] }

pub fn Plan.new() -> Plan { Plan {} }

// Whether a stack has failed more often than the retries forgive.
pub fn is_failed(ledger: Ledger, height: Size, policy: Policy) -> Bool {
  ledger.strikes(height).size >= policy.strikes_to_split()
}

pub fn Policy.strikes_to_split(self) -> Int { @retries + 1 }

// A rejection takes a second opinion on top of the retries.
pub fn Policy.strikes_to_reject(self) -> Int { @retries + 2 }

// The tallest stack that has passed is accepted first, since that settles every batch under it.
pub fn Plan.next_verdict(self, ledger: Ledger, policy: Policy) -> Verdict? {
  // The ledger would reject a change that has failed alone, even if a taller stack could save it.
  claim if result == :reject_front {
    every batch in @batches {
      any model in ledger.required {
        not evidence.has_passed(ledger.line[..batch.height], model, ledger.results)
      }
    }
  }

  passed = @batches.last_where(
    batch => ledger.required.all(model => ledger.has_passed(batch.height, model))
  )
  if passed is some(batch) { return :accept(batch.height) }

  front = try @batches.first()
  if not is_failed(ledger, front.height, policy) { return none }
  if front.size() > 1 { return :split_front }

  strikes = ledger.strikes(front.height)
  if strikes.size >= policy.strikes_to_reject() and evidence.has_two_phones(strikes) {
    :reject_front
  } else {
    none
  }
}

// The upper half keeps the batch's stack, and so its failures. If the lower half passes, the
// culprit must be in the upper one, which is then split without being run again.
pub fn Plan.split_front(edit self) {
  front = @batches[0]
  middle = front.first + front.size() / 2
  @batches[0] = Batch { first: middle, height: front.height, is_split: true }
  @batches.insert(0, Batch { first: front.first, height: middle, is_split: true })
}

pub fn Plan.drop_accepted(edit self, height: Size) {
  @batches.retain(batch => batch.height > height)
}

// Breaks up each batch whose stack held the change at this position, so it can be cut afresh.
pub fn Plan.drop_from(edit self, position: Size) {
  @batches.retain(batch => batch.height <= position)
}

// The height of the last batch. The changes above it aren't in a batch yet.
pub fn Plan.top(self, ledger: Ledger) -> Size { @batches.last()?.height else ledger.accepted_count }

// Returns the height of the stack that an idle phone should test, and cuts a new batch if it has
// to. `duties` are the phones' effective duties, in shelf order.
pub fn Plan.find_work(
  edit self,
  phone: Phone,
  jobs: [Job],
  ledger: Ledger,
  duties: [Duty],
  policy: Policy,
) -> Size? {
  claim result is none or duties[Int(phone)] != :drawer

  if not ledger.required.has(phone.model) { return none }
  for place, batch in @batches {
    if not duties[Int(phone)].allows(place) { return none }
    has_failed = is_failed(ledger, batch.height, policy)
    is_on_trial = place == 0 and batch.size() == 1
    is_needed = not ledger.has_passed(batch.height, phone.model)
      and not jobs.has(Job { height: batch.height, model: phone.model })
    if is_needed
        and (is_on_trial or not has_failed)
        and is_freshest(phone, ledger.strikes(batch.height), duties, place) {
      return batch.height
    }

    // Whatever is stacked on a failure would most likely be thrown away.
    if has_failed { return none }
  }

  if not duties[Int(phone)].allows(@batches.size) { return none }
  @cut_batch(ledger, policy)
}

fn Plan.cut_batch(edit self, ledger: Ledger, policy: Policy) -> Size? {
  first = @top(ledger)
  if @batches.size >= policy.lookahead or first == ledger.line.size { return none }
  height = min(first + policy.batch_size, ledger.line.size)
  @batches.push(Batch { first, height })
  height
}

// A retry waits for the phone that has failed this stack least, since the other may be flaky.
fn is_freshest(phone: Phone, strikes: [evidence.Result], duties: [Duty], place: Size) -> Bool {
  own = strikes.count(strike => strike.phone == phone)
  own == 0
    or phone.model.phones().all(
      other => not duties[Int(other)].allows(place)
        or strikes.count(strike => strike.phone == other) >= own
    )
}
