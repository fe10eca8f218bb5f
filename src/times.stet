// Replies give times as RFC 3339 in UTC, which has only the years 0 to 9999. A time that's sent
// with an offset, or moved by a delay, can fall outside them.
import error

const start_of_time = Moment.from_seconds(-62_167_219_200)
const end_of_time = Moment.from_seconds(253_402_300_800)

pub fn is_writable(time: Moment) -> Bool { start_of_time <= time < end_of_time }

// For a time that's worked out, and so can't be refused. One past 9999 is that year's last second.
pub fn shown(time: Moment) -> Moment {
  if time < end_of_time { time } else { end_of_time - 1s }
}

// Call this for each time in a request that's going to be saved.
pub fn check_writable(field: Literal, time: Moment) {
  if not is_writable(time) {
    fail error.with_field(error.bad_request("must be in the years 0 to 9999, in UTC"), field)
  }
}
