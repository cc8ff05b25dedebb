// Which day a plant may be dug on. Days are Tucson's.
import error
import time
import server/saved_state { Tx }
import ./state { Find }

// Tucson is seven hours behind UTC all year.
fn day_in_tucson(at: Moment) -> time.Date { time.date(at - 7h) }

// A day in the past would let a permission that has ended issue tags.
pub fn planned_day(tx: Tx, wanted: time.Date?) -> time.Date {
  today = day_in_tucson(tx.now)
  day = wanted else today
  error.check(day >= today, "dig_on can't be in the past", code: "bad_day")
  day
}

// A crew that had no signal can give the day later.
pub fn day_of_dig(tx: Tx, find: Find, given: time.Date?) -> time.Date {
  today = day_in_tucson(tx.now)
  day = given else today
  error.check(
    day_in_tucson(find.found.at) <= day <= today,
    "dug_on has to be from the day of the find to today",
    code: "bad_day",
  )

  day
}
