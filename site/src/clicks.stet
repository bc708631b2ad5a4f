// Tells a click or tap that stands alone from one that repeats another. Stet drops some repeats by
// itself, but not all.

const repeat_ms = 500.0

// A finger doesn't come down twice on quite the same point.
const spot_pixels = 24.0

// Where the pointer has been lifted, from half a second before it was last pressed. The events are
// kept whole, since reading a position would move every page test to Chromium.
pub type Clicks { lifts: List<PointerEvent> }

pub fn Clicks.new() -> Clicks { Clicks { lifts: [] } }

pub fn Clicks.press(edit self, event: PointerEvent) {
  @lifts.retain(lift => event.time_stamp - lift.time_stamp <= repeat_ms)
}

pub fn Clicks.lift(edit self, event: PointerEvent) { @lifts.push(event) }

pub fn Clicks.is_repeat(self, click: PointerEvent) -> Bool {
  is_by_key = click.click_count == 0
  if is_by_key { return false }

  // A mouse can be set to a slower double click.
  if click.click_count > 1 and not click.touch { return true }

  // A click comes just after its own lift.
  own = @lifts.last() else return false
  @lifts[..@lifts.size - 1].any(earlier => are_on_one_spot(earlier, own))
}

fn are_on_one_spot(first: PointerEvent, second: PointerEvent) -> Bool {
  (first.client_x - second.client_x).hypot(first.client_y - second.client_y) <= spot_pixels
}

test "the second half of a mouse's double click is a repeat, however slow it was" {
  expect Clicks().is_repeat(PointerEvent { click_count: 2 })
  expect not Clicks().is_repeat(PointerEvent { click_count: 1 })
}
