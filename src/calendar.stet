// The club's calendar, by which fry are aged wherever a member happens to be.
import time { Date }
import tzdata

const club_zone = tzdata.load("Europe/London") else panic("tzdata has this zone")

pub fn today(now: Moment) -> Date { club_zone.to_local(now).date }

test "the club's day ends at its own midnight, in summer and in winter" {
  expect time.parse("2027-06-30T23:30:00Z").map(today) == Date.of(2027, 7, 1)
  expect time.parse("2027-01-31T23:30:00Z").map(today) == Date.of(2027, 1, 31)
}
