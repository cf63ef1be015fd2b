// Birth dates, in each way that they're written.

import time
import ../src/input { Pair }
import ./helpers { doubted, fate_by, merged, one_person, robert, summary }

test "a father and son are told apart by birth dates whose years come last" {
  outcome = merged([robert("a", "11/20/1952"), robert("b", "03/14/1980")])
  expect summary(outcome) == "a | b" and outcome.warnings.is_empty()
  expect doubted(outcome) == [("a b", :contradicted(Pair { left: "a", right: "b" }))]
  expect outcome.doubts[0].pair.score == 65
}

test "a birth date whose year comes last is like any other" {
  expect fate_by(:birth_date, "1980-03-14", each("3/14/1980", "14.03.1980", "03/14/1980 00:00:00"))
    == "merged at 105: name same, address same, birth_date same"
  expect fate_by(:birth_date, "1980-03-14", "01/01/1900")
    == "{one_person}; b birth_date placeholder"
  expect fate_by(:birth_date, "1980-04-03", "03/04/1980") == one_person
}

test "other forms of birth date are unreadable" {
  typed = each("3/14/80", "02/30/1980", "13/13/1980", "14 Mar 1980", "March 14, 1980", "03141980")
  expect fate_by(:birth_date, "1980-03-14", typed) == "{one_person}; b birth_date unreadable"
}

type DateOrder = year_first | month_first | day_first
data DateStyle { order: DateOrder, is_padded: Bool, separator: u8, ending: u8 }

// A day that could be a month is never written first.
fn DateStyle.write(self, date: time.Date) -> Text {
  width = if @is_padded { 2 } else { 1 }
  (year, month, day) = (date.year.zero_pad(4), date.month.zero_pad(width), date.day.zero_pad(width))
  numbers = match @order {
    :year_first => [year, month, day]
    :day_first if date.day > 12 => [day, month, year]
    :day_first | :month_first => [month, day, year]
  }

  numbers.join(["-", "/", ".", " "][@separator % 4])
    + ["", " 00:00:00", "T08:30:00Z", " 1:05 PM EST"][@ending % 4]
}

test "how two birth dates are written never changes what becomes of their records" (
  date: time.Date,
  drawn: time.Date,
  styles: (DateStyle, DateStyle),
) {
  fixed = ["0001-01-01", "1900-01-01", "9999-12-31", "1980-12-01", "1980-01-13", "2000-02-29"]
  for other in fixed.filter_map(text => time.Date.parse(text)) + [date, drawn] {
    typed = styles.1.write(other)
    expect fate_by(:birth_date, styles.0.write(date), typed)
      == fate_by(:birth_date, date.text(), other.text())
    expect fate_by(:birth_date, other.text(), typed)
      == fate_by(:birth_date, other.text(), other.text())
  }
}

test "limit: a birth date whose year comes last is read month first" {
  expect fate_by(:birth_date, "04/03/1980", "1980-04-03").starts_with("merged at 105")
  expect fate_by(:birth_date, "04/03/1980", "14/03/1980").starts_with("contradicted")
}

test "limit: birth dates with short years or no separators don't tell a father from his son" {
  for (son, father) in [("03/14/80", "11/20/52"), ("19800314", "19521120")] {
    expect fate_by(:birth_date, son, father)
      == "{one_person}; a birth_date unreadable; b birth_date unreadable"
  }
}

test "limit: a default birth date counts in full" {
  expect fate_by(:address, "Dayton", "Dayton", robert("", "1970-01-01"))
    == "merged at 80: name same, address partial, birth_date same"
}
