// The data that the tests share.
import time
import ../share/details { Details }

pub fn day(text: Str) -> time.Date { time.Date.parse(text) else panic("that isn't a date") }

pub fn details_for(partner: Str) -> Details {
  Details {
    partner,
    title: "Q2 swap",
    currency: :usd,
    starts: day("2027-04-01"),
    ends: day("2027-06-30"),
  }
}
