// Times on a working day, by the company's own clocks.
import json { Json }

pub const minutes_in_day = 24 * 60

// Minutes since the midnight that begins a working day, which may run on through the next night.
pub type Minute = Int where 0 <= it < 2 * minutes_in_day

// It's written as in a timetable, where 26:30 is half past two on the next morning.
pub data ClockTime { minute: Minute }

pub ClockTime is Shown {
  fn text(self) -> Text { "{(@minute / 60).zero_pad(2)}:{(@minute % 60).zero_pad(2)}" }
}

pub ClockTime is FromText {
  misfit = "must be a time from 00:00 to 47:59"

  fn read(text: Str) -> ClockTime? {
    (before_colon, after_colon) = text.cut(':')
    (hours, minutes) = (try two_digits(before_colon), try two_digits(try after_colon))
    if minutes >= 60 { return none }
    ClockTime { minute: try Minute.of(hours * 60 + minutes) }
  }
}

fn two_digits(text: Str) -> Int? {
  if text.size != 2 { return none }
  Int(try text.parse_digits(10))
}

// A longer shift would overlap the same crew's next one.
pub data Shift { from: ClockTime, to: ClockTime }
  where 0 < to.minute - from.minute <= minutes_in_day, "must end after it begins, within 24 hours"

pub Shift is Json

// When a customer lets a job start. Both ends are included, and they may be the same.
pub data Window { from: ClockTime, to: ClockTime }
  where from.minute <= to.minute, "can't end before it begins"

pub Window is Json
