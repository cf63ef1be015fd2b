test "a phone number at home is the same with and without its country" {
  american = each("(217) 555-0134", "1-217-555-0134", "+1 217 555 0134", "001 217 555 0134")
  expect normalize(american, 1) == "2175550134"
}

test "a trunk prefix is dropped" {
  british = each("020 7946 0958", "+44 20 7946 0958", "+44 (0)20 7946 0958", "+44 020 7946 0958")
  expect normalize(british, 44) == "2079460958"
}

test "other countries and extensions stay apart" {
  expect normalize("+44 20 7946 0958", each(1, none)) == "+442079460958"
  expect normalize(each("217-555-0134 ext. 12", "2175550134 #12"), 1) == "2175550134x12"
}

test "dots, an extension or a note don't make a phone a damaged one" {
  for note in ["", " (Exxon)", " TJ Maxx", " *", " **DO NOT CALL**"] {
    expect normalize("{each("217.555.0134", "217555.0134")}{note}", 1) == "2175550134"
  }

  expect normalize(each("2175550134 X 0", "2175550134 ext.0", "2175550134 ##0"), 1)
    == "2175550134x0"
}

expect normalize(each("555-01", "call me", "000-000-0000"), none) is none

test "any text is unreadable, or gives a phone that isn't empty" (text: Text, home: CallingCode?) {
  if normalize(text, home) is some(phone) { expect not phone.is_empty() }
}
