// The scales that the timeline and the charts are drawn to.
import ./simulation/clock { Minute }

pub data Period { start: Minute, end: Minute } where start < end

const recent_minutes = 120

// Runs that have just started reach this far into the future.
const minutes_ahead = 10

pub fn recent(now: Minute) -> Period {
  start = max(clock.opening, now + minutes_ahead - recent_minutes)
  Period { start, end: start + recent_minutes }
}

// The working day, and as many more whole hours as the lab has needed.
pub fn whole_day(now: Minute) -> Period {
  Period { start: clock.opening, end: max(clock.last_submission, now).ceil_div(60) * 60 }
}

// How far across the period this minute is, as a percentage.
pub fn Period.place(self, minute: Minute) -> F64 {
  100.0 * F64(minute - @start) / F64(@end - @start)
}

pub fn Period.ticks(self) -> List<Minute> {
  gap = if @end - @start <= recent_minutes { 30 } else { 120 }
  var ticks = List<Minute>()
  var tick = clock.opening + (@start - clock.opening).ceil_div(gap) * gap
  while tick < @end {
    ticks.push(tick)
    tick += gap
  }

  ticks
}

// A round number that's at least `most`, and whose half is whole too.
pub fn ceiling(most: Int) -> Int {
  claim result >= most and result > 0 and result % 2 == 0

  step = if most <= 60 { 10 } else { 60 }
  max(most, 1).ceil_div(step) * step
}

test ceiling {
  0  => 10
  10 => 10
  26 => 30
  61 => 120
}

test "the recent period follows the clock once the first two hours are used up" {
  expect recent(540) == Period { start: 540, end: 660 }
  expect recent(700) == Period { start: 590, end: 710 }
  expect recent(700).ticks() == [600, 630, 660, 690] and recent(700).place(620) == 25.0
}

test "the whole day grows by the hour" {
  expect [600, 1020, 1021, 1440].map(now => whole_day(now).end) == [1020, 1020, 1080, 1440]
  expect whole_day(600).ticks() == [540, 660, 780, 900]
}
