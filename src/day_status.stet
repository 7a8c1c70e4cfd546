// Where a day stands: whether its plan is up to date, and whether it's over.
import error
import time { Date }
import ./state { State }

// A day that has jobs or is sent. `revision` is the company's when the day last changed, and
// `planned` is the one that its plan was built from.
pub data Day { revision: Int, planned: Int }

pub type Status = ready | rebuilding

pub fn Day.is_ready(self) -> Bool { @planned == @revision }

pub fn Day.status(self) -> Status {
  if @is_ready() { :ready } else { :rebuilding }
}

// Yesterday in UTC is still being worked in some places.
pub fn is_over(date: Date, now: Moment) -> Bool { date < time.date(now - 24h) }

pub fn refuse_if_over(date: Date, now: Moment) {
  if is_over(date, now) { fail error.conflict("The day is over.", code: "day_over") }
}

// Whether the day is over and its plan is ready. That plan then says who did the work.
pub fn is_history(state: State, key: (Text, Date), now: Moment) -> Bool {
  is_over(key.1, now) and state.days.get(key) is some(day) and day.is_ready()
}
