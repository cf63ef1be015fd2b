// Reads and compares birth dates.

import time
import ./agreement { Agreement }
import ./words

// The year has four digits, and comes first or last. The month comes before the day, unless the
// date starts with a day that's over 12. Returns none for any other text.
pub fn normalize(text: Str) -> time.Date? {
  // A database may add a time, after a T or a space.
  parts = words.split(words.fold(text).cut('t').0)
  [first, second, third, ..] = parts else return none
  (a, b, c) = (try first.to_int(), try second.to_int(), try third.to_int())
  if first.size == 4 { return time.Date.of(a, b, c) }
  if third.size != 4 { return none }
  if a > 12 { time.Date.of(c, b, a) } else { time.Date.of(c, a, b) }
}

pub fn compare(a: time.Date, b: time.Date) -> Agreement {
  if a == b { return :same }

  has_day_for_month = a.year == b.year and a.month == b.day and a.day == b.month
  if has_day_for_month or words.typo(a.text(), b.text()) is not none { :typo } else { :different }
}

pub proof fn compare_is_symmetric(a: time.Date, b: time.Date) {
  claim compare(a, b) == compare(b, a)
}
