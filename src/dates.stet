// Days of the calendar, which are in UTC.
import time { Date }

// A date that a caller sends. Postgres has no year 0.
pub type Day = Date where it.year >= 1, "must be in the year 0001 or later"
