fn born(text: Str) -> time.Date? { time.Date.parse(text) }

test "birth dates" {
  expect normalize(each("1980-03-04", "1980/3/4", " 1980.03.04")) == born("1980-03-04")
  expect normalize(each("1980-03-04T00:00:00Z", "1980-03-04 00:00")) == born("1980-03-04")
  expect normalize("03/04/1980") == born("1980-03-04")
  expect normalize(each("80-03-04", "1981-02-29", "1980")) is none
}

test "a birth date may have a wrong digit, or its day and month swapped" {
  others = ["1980-04-03", "1980-03-05", "1908-03-04", "1952-11-20"].filter_map(text => born(text))
  expect born("1980-03-04") is some(date)
    and others.map(other => compare(date, other)) == [:typo, :typo, :typo, :different]
}

test "a birth date is left as it is once it's normalized" (date: time.Date) {
  expect normalize(date.text()) == date
  expect compare(date, date) == :same
}
