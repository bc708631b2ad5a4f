// "Withdraw it", with its guard against a repeated click or tap. That was aimed at whatever was on
// the spot before, and a withdrawal can't be undone.
//
// Stet only drops the rest of a double click whose first half pressed another control, and put this
// one in its place. This guard goes by time and place, whatever the first half hit.
import ../console
import ../rules/evidence { ChangeId }

const repeat_ms = 500.0

// A finger doesn't come down twice on quite the same point.
const spot_pixels = 24.0

// Where the pointer has been lifted, from half a second before it was last pressed. The events are
// kept whole, since reading a position would move every page test to Chromium.
var lifts = List<PointerEvent>()

// The page calls these two for every press and lift. It hears no press inside a dialog, so the
// button's dialog calls hear_press too.
pub fn hear_press(event: PointerEvent) {
  @lifts.retain(lift => event.time_stamp - lift.time_stamp <= repeat_ms)
}

pub fn hear_lift(event: PointerEvent) { @lifts.push(event) }

// It sends `on.heard` after each click or key, whether or not that withdrew the change.
pub view WithdrawButton(id: ChangeId, on.heard) {
  fn withdraw_unless_repeat(click: PointerEvent) {
    if not is_repeat(click, @lifts) { console.withdraw(id) }
    on.heard()
  }

  // A press takes no focus, or a tap that Stet drops would leave Enter set to withdraw.
  <button
    class="danger"
    on.mousedown={event.prevent_default()}
    on.click={withdraw_unless_repeat(event)}
  >
    "Withdraw it"
  </button>
}

fn is_repeat(click: PointerEvent, recent_lifts: [PointerEvent]) -> Bool {
  is_by_key = click.click_count == 0
  if is_by_key { return false }

  // A mouse can be set to a slower double click.
  if click.click_count > 1 and not click.touch { return true }

  // A click comes just after its own lift.
  own = recent_lifts.last() else return false
  recent_lifts[..recent_lifts.size - 1].any(earlier => are_on_one_spot(earlier, own))
}

fn are_on_one_spot(first: PointerEvent, second: PointerEvent) -> Bool {
  (first.client_x - second.client_x).hypot(first.client_y - second.client_y) <= spot_pixels
}

test "the second half of a mouse's double click is a repeat, however slow it was" {
  expect is_repeat(PointerEvent { click_count: 2 }, [])
  expect not is_repeat(PointerEvent { click_count: 1 }, [])
}
