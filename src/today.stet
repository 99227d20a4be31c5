// Nothing can be observed on a day that hasn't come, or reported as of one. Days are in UTC.
import error
import time { Date }
import server/http

pub fn check_not_future(field: Str, date: Date) {
  if date > time.date(Clock.now()) {
    fail error.with_field(error.bad_request("This day hasn't come yet, in UTC."), field)
  }
}

// A report only uses the evidence that had been observed by its day, which is today unless it's
// given.
pub data AsOf is http.Query { as_of: Date? = none }

pub fn AsOf.date(self) -> Date {
  date = @as_of else return time.date(Clock.now())
  check_not_future("as_of", date)
  date
}
