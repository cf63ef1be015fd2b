pub const empty = Record { id: "a", source: "crm" }

pub fn quality_of(record: Record, field: Field) -> Quality {
  Profile.of(record, none).quality(record, field)
}

test "every field is normalized" {
  record = Record {
    ..empty,
    name: "SMITH, Bob",
    email: "Bob@Example.com",
    phone: "+1 (217) 555-0134",
    address: "12 Elm St.",
    birth_date: "1980/3/4",
  }

  profile = Profile.of(record, 1)
  expect Field.all.filter_map(field => profile.text(field))
    == ["bob smith", "bob@example.com", "2175550134", "12 elm street", "1980-03-04"]
  expect Field.all.all(field => profile.quality(record, field) == :complete)
}

test "values that are incomplete, unreadable or blank" {
  expect quality_of(Record { ..empty, name: "R. Smith" }, :name) == :incomplete
  expect quality_of(Record { ..empty, address: "London" }, :address) == :incomplete
  expect quality_of(Record { ..empty, name: "???" }, :name) == :unreadable
  expect quality_of(Record { ..empty, email: "bob at home" }, :email) == :unreadable
  expect quality_of(Record { ..empty, phone: " \t\u{a0}" }, :phone) == :blank
}

test "a value that's too common is incomplete" {
  record = Record { ..empty, phone: "217-555-0134" }
  profile = Profile { ..Profile.of(record, none), too_common: [:phone] }
  expect profile.quality(record, :phone) == :incomplete
}

// Writes the marked characters in their full-width forms.
fn widened(text: Str, is_marked: [Bool]) -> Text {
  var wide = ""
  for at, byte in text.bytes {
    offset: u32 = if is_marked[at] and byte != ' ' { 0xfee0 } else { 0 }
    wide.push_char(Char.of(offset + byte) else panic("each has a full-width form"))
  }

  wide
}

// An e-mail address is left out, since mail to a full-width one wouldn't reach the same mailbox.
test "a record reads the same with any characters in full width" (is_marked: [Bool; 32]) {
  for (name, phone) in [
    ("O'Brien, Robert & Mary", "+44 (0)20 7946 0958 #12"),
    ("Mr. & Mrs. Robert Smith, Jr.", "+1 217-555-0134 EXT. 12"),
    ("N/A", "999-999-9999 x1"),
  ] {
    record = Record {
      ..empty,
      name,
      phone,
      address: "12 Elm St. #4",
      birth_date: "1980-03-14T00:00",
    }

    wide = Record {
      ..empty,
      name: widened(name, is_marked),
      phone: widened(phone, is_marked),
      address: widened(record.address, is_marked),
      birth_date: widened(record.birth_date, is_marked),
    }

    expect Profile.of(wide, 1) == Profile.of(record, 1)
  }
}
