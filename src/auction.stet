// The things that an auction is about, and their limits.

import error
import time { Date }

pub const max_kinds = 200
pub const max_lots_per_day = 10_000
pub const max_lots_per_grower = 500
const max_time_ahead = 168h
const max_time_selling = 24h
pub const max_time_passed_over = 5m

// A kind's id has only one spelling, so that "Rose" and "rose" can't become two flower groups.
pub type KindId = Text
  where 1 <= it.size <= 40,
    it.bytes.all(c => c is 'a'..='z' | '0'..='9' | '-'), "may only have a-z, 0-9 and -"

pub type KindName = Text where 1 <= it.char_count() <= 80
pub type LotSeconds = Int where 1 <= it <= 600

// A kind of flower. `seconds_per_lot` is how long one of its lots takes to sell.
pub data Kind { name: KindName, seconds_per_lot: LotSeconds }

// The kinds that one buyer follows.
pub type Followed = List<Text> where it.size <= 50

pub type SaleCount = Int where 1 <= it <= 20

// One morning's auction. All of its sales begin together.
pub data Day { starts_at: Moment, sale_count: SaleCount, published_at: Moment? = none }

pub fn Day.is_published(self) -> Bool { @published_at is not none }

pub fn Day.has_begun(self, now: Moment) -> Bool { now >= @starts_at }

pub fn Day.check_not_begun(self, now: Moment) {
  if @has_begun(now) {
    fail error.conflict("That day's sales have begun.", code: "sales_begun")
  }
}

pub fn too_late(why: error.Sentence) -> error.Error { error.conflict(why, code: "too_late") }

pub fn Day.is_over(self, now: Moment) -> Bool { now >= @starts_at + max_time_selling }

pub fn Day.check_not_over(self, now: Moment) {
  if @is_over(now) {
    fail too_late("That day's sales began 24 hours ago or more.")
  }
}

// Publishing can't be undone, so this keeps a mistyped date out of the standings.
pub fn Day.check_near(self, now: Moment) {
  if @starts_at > now + max_time_ahead {
    fail error.conflict("That day's start is more than 168 hours away.", code: "too_early")
  }
}

pub fn Day.check_unpublished(self) {
  if @is_published() {
    fail error.conflict("That day's catalog is published.", code: "published")
  }
}

// A day is named by its local date, and the service has no time zone. So this accepts a moment from
// when the date begins at UTC+14 until it ends in UTC, which leaves every zone its morning.
pub fn falls_on(moment: Moment, date: Date) -> Bool {
  date.start_of_day() - 14h <= moment < date.start_of_day() + 24h
}

pub type Description = Text where 1 <= it.char_count() <= 200
pub type Stems = Int where 1 <= it <= 1_000_000

// Flowers that a grower offers for sale. Ids sort in the order that the lots were entered.
pub data Lot {
  id: Text,
  grower_id: Text,
  grower_name: Text,
  kind: Text,
  description: Description,
  stems: Stems,
}

// What a request may send. The saved types are wider, since they have to read older text.
pub type NewKindName = KindName where is_readable(it), "can't be blank or have a control character"

pub type NewDescription = Description
  where is_readable(it), "can't be blank or have a control character"

fn is_readable(text: Str) -> Bool { not text.is_blank() and not text.has_controls() }
