// What the lab remembers about each change and each run, and its log, and how the owner played.
import ../rules/evidence { ChangeId }
import ../rules/phones { Phone }
import ./changes { Submission }
import ./clock { Minute }
import ./day { Percent }
import ./setup { Setting }

// An acceptance and a rejection give their places in the ledger's lists, where their evidence is.
pub type Fate = waiting | accepted(acceptance: Size) | rejected(rejection: Size) | withdrawn

// One try of a submission.
pub data Change {
  key id: ChangeId,
  submission: Submission,
  // The submission's place in the day's list. Unlike `id`, it's the same in every try and replay.
  serial: Size,
  fate: Fate = :waiting,
  left_at: Minute? = none,
  // These link a submission's tries in order. The first has no previous one, and the latest no
  // next.
  previous_try: ChangeId? = none,
  next_try: ChangeId? = none,
  // It's a new try that the owner asked for, and not one of quarantine's.
  is_requested: Bool = false,
}

pub fn Change.is_new_try(self) -> Bool { @previous_try is not none }

pub fn Change.settle(edit self, fate: Fate, now: Minute) {
  @fate = fate
  @left_at = now
}

// How long it waited, or has waited so far, since it was first submitted.
pub fn Change.wait(self, now: Minute) -> Int { (@left_at else now) - @submission.at }

pub type Outcome = running | passed | failed | stopped

pub data Run {
  key id: Size,
  phone: Phone,
  // The stack was the first `base` accepted changes, with `changes` on top.
  base: Size,
  changes: List<ChangeId>,
  start: Minute,
  end: Minute,
  outcome: Outcome = :running,
  // The phone failed a stack that was fine. Only the simulation knows this.
  is_flake: Bool = false,
  // It failed, and yet its changes went on to be accepted. The lab can see this for itself.
  is_false_alarm: Bool = false,
  // The removed change that made this run's result worthless.
  voided_by: ChangeId? = none,
  is_conviction: Bool = false,
}

pub fn Run.percent_done(self, now: Minute) -> Int {
  100 * (now - @start) / @phone.model.run_minutes
}

// A failure that convicted a change is void too, but it did its job.
pub fn Run.is_wasted(self) -> Bool {
  @outcome == :stopped or (@voided_by is not none and not @is_conviction)
}

pub type Event =
  | accepted(changes: List<ChangeId>)
  | split(changes: List<ChangeId>)
  | rejected(change: ChangeId, wasted: Int)
  | withdrawn(change: ChangeId, wasted: Int)
  | set(Setting)
  | quarantined(phone: Phone, alarms: Int)
  | stood_in(phone: Phone, replaced: Phone)
  | released(phone: Phone, stand_in: Phone?)
  | tried_after_quarantine(change: ChangeId, new_try: ChangeId)
  | try_requested(change: ChangeId, new_try: ChangeId)

pub data Entry { at: Minute, event: Event }

// A stay in quarantine, which has no end until the phone is released.
pub data Spell { start: Minute, end: Minute? = none }

pub fn spells(phone: Phone, log: [Entry]) -> List<Spell> {
  var found = List<Spell>()
  for entry in log {
    match entry.event {
      :quarantined(held, _) if held == phone => found.push(Spell { start: entry.at })
      :released(freed, _) if freed == phone => found[found.size - 1].end = entry.at
      else => {}
    }
  }

  found
}

pub type Choice =
  | submit(serial: Size)
  | withdraw(serial: Size)
  | request_try(serial: Size)
  | release(Phone)
  | set(Setting)
  // The lab can't see how flaky a phone is, so this is no Setting, and isn't in the log.
  | set_flakiness(Phone, Percent)

// Something that the owner did while the day was open. Unlike the log, the moves leave nothing out.
pub data Move { at: Minute, choice: Choice }
