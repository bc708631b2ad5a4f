// The lab's time goes in whole minutes, counted from midnight.
pub type Minute = Int

pub const opening: Minute = 9 * 60
pub const last_submission: Minute = 17 * 60
pub const midnight: Minute = 24 * 60

pub fn time_text(minute: Minute) -> Text {
  "{(minute / 60).zero_pad(2)}:{(minute % 60).zero_pad(2)}"
}

pub fn duration_text(minutes: Int) -> Text {
  if minutes < 60 { "{minutes} min" } else { "{minutes / 60} h {(minutes % 60).zero_pad(2)}" }
}

test time_text {
  545  => "09:05"
  1440 => "24:00"
}

test duration_text {
  59  => "59 min"
  60  => "1 h 00"
  135 => "2 h 15"
}
