// The things that an auction is about, and their limits.

import time { Date }

pub const max_kinds = 200

// A kind's id has only one spelling, so that "Rose" and "rose" can't become two flower groups.
pub type KindId = Text
  where 1 <= it.size <= 40,
    it.bytes.all(c => c is 'a'..='z' | '0'..='9' | '-'), "may only have a-z, 0-9 and -"

pub type KindName = Text where 1 <= it.char_count() <= 80
pub type LotSeconds = Int where 1 <= it <= 600

// A kind of flower. `seconds_per_lot` is how long one of its lots takes to sell.
pub data Kind { name: KindName, seconds_per_lot: LotSeconds }

pub type SaleCount = Int where 1 <= it <= 20

// One morning's auction. All of its sales begin together.
pub data Day { starts_at: Moment, sale_count: SaleCount }

pub fn Day.has_begun(self, now: Moment) -> Bool { now >= @starts_at }

// A day is named by its local date, and the service has no time zone. So this accepts a moment that
// is on the date anywhere from UTC+14 to UTC-12.
pub fn falls_on(moment: Moment, date: Date) -> Bool {
  date.start_of_day() - 14h <= moment < date.start_of_day() + 36h
}
