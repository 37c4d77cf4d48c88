// Days of the calendar, which are in UTC.
import time { Date }
import server/db { Tx }
import server/row

// A date that a caller sends. Postgres has no year 0.
pub type Day = Date where it.year >= 1, "must be in the year 0001 or later"

// This goes by the database's clock, so it's the same for every copy of the server, and all through
// a transaction.
pub fn today(edit tx: Tx) -> Date {
  row.required(tx.one<Date>("select (now() at time zone 'UTC')::date"))
}
