// The things that an auction is about, and their limits.

pub const max_kinds = 200

// A kind's id has only one spelling, so that "Rose" and "rose" can't become two flower groups.
pub type KindId = Text
  where 1 <= it.size <= 40,
    it.bytes.all(c => c is 'a'..='z' | '0'..='9' | '-'), "may only have a-z, 0-9 and -"

pub type KindName = Text where 1 <= it.char_count() <= 80
pub type LotSeconds = Int where 1 <= it <= 600

// A kind of flower. `seconds_per_lot` is how long one of its lots takes to sell.
pub data Kind { name: KindName, seconds_per_lot: LotSeconds }
