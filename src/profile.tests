const empty = Record { id: "a", source: "crm" }

fn quality_of(record: Record, field: Field) -> Quality {
  Profile.of(record, none).quality(record, field)
}

test "every field is normalized" {
  record = Record {
    ..empty,
    name: "SMITH, Bob",
    email: "Bob@Example.com",
    phone: "+1 (217) 555-0134",
    address: "12 Elm St.",
    birth_date: "1980/3/4",
  }

  profile = Profile.of(record, 1)
  expect Field.all.filter_map(field => profile.text(field))
    == ["bob smith", "bob@example.com", "2175550134", "12 elm street", "1980-03-04"]
  expect Field.all.all(field => profile.quality(record, field) == :complete)
}

test "placeholders are no evidence" {
  record = Record {
    ..empty,
    name: each("Current Resident", "Unknown Unknown", "N/A N/A", "First Last"),
    email: "no-email@example.com",
    phone: each("+1 999-999-9999", "123-456-7890"),
    address: "N/A",
    birth_date: each("1900-01-01", "1900/1/1 00:00"),
  }

  expect Profile.of(record, 1) == Profile.of(empty, 1)
  expect Field.all.all(field => quality_of(record, field) == :placeholder)
}

test "a real name may have a placeholder's word in it" {
  expect quality_of(Record { ..empty, name: each("Li Na", "Christopher Guest") }, :name)
    == :complete
}

test "values that are incomplete, unreadable or blank" {
  expect quality_of(Record { ..empty, name: "R. Smith" }, :name) == :incomplete
  expect quality_of(Record { ..empty, address: "London" }, :address) == :incomplete
  expect quality_of(Record { ..empty, name: "???" }, :name) == :unreadable
  expect quality_of(Record { ..empty, email: "bob at home" }, :email) == :unreadable
  expect quality_of(Record { ..empty, phone: " \t\u{a0}" }, :phone) == :blank
}

test "what's left of a masked value isn't a placeholder, but a filler between stars is" {
  for phone in ["XXXx0000000", "XXX-xxx-0134", "XXX", "555-xxx-xxxx"] {
    expect quality_of(Record { ..empty, phone }, :phone) == :unreadable
  }

  record = Record { ..empty, email: "*** none ***", phone: "*** none ***" }
  expect quality_of(record, each(Field.email, Field.phone)) == :placeholder
}

test "a value that's too common is incomplete" {
  record = Record { ..empty, phone: "217-555-0134" }
  profile = Profile { ..Profile.of(record, none), too_common: [:phone] }
  expect profile.quality(record, :phone) == :incomplete
}

const typed_fillers = [
  "N/A", "None", "NULL", "Unknown", "Not known", "Not provided", "TBD", "Test", "xxx", "No name",
  "First", "Last", "First name", "Last name", "Anonymous", "Guest", "Customer", "Valued customer",
  "Resident", "Current resident", "Occupant", "Current occupant", "The occupier", "Home owner",
  "no.email", "no.mail", "no-reply", "do-not-reply", "No fixed address",
]

test "each filler is a placeholder" {
  filler = each(typed_fillers)
  record = Record { ..empty, name: filler, email: "{filler}@example.com", address: filler }
  expect [Field.name, :email, :address].all(field => quality_of(record, field) == :placeholder)
}

test "a database's first and last dates are placeholders" {
  record = Record { ..empty, birth_date: each("0001-01-01", "9999-12-31") }
  expect quality_of(record, :birth_date) == :placeholder
}

// In these patterns, the placeholder goes where the * is.
test "placeholders never make a full name, however many and whatever is around them" (
  first: u8,
  rest: [u8],
) {
  vocabulary = typed_fillers + stand_in_words.words().list()
  boxes = ([first] + rest.first_items(3)).map(at => vocabulary[at % vocabulary.size])
  for pattern in ["*", "Mr *", "Dr. *, M.D.", "* Jr", "Mr & Mrs *"] {
    for separator in [" ", ", ", "/", " ＋ "] {
      record = Record { ..empty, name: pattern.replace("*", boxes.join(separator)) }
      expect quality_of(record, :name) != :complete
    }

    real = Record { ..empty, name: pattern.replace("*", "Ann {boxes.join(" ")} Lee") }
    expect quality_of(real, :name) == :complete
  }
}

test "only its mailbox makes an e-mail address a placeholder" {
  filler = each(typed_fillers)
  for pattern in ["mailto:*", "<*>", "Ann Lee <*>", "{filler} <mailto:*>"] {
    for (mailbox, quality) in [
      (filler.replace(" ", "."), Quality.placeholder),
      ("ann", :complete),
    ] {
      email = pattern.replace("*", "{mailbox}@example.com")
      expect quality_of(Record { ..empty, email }, :email) == quality
    }
  }
}

test "an extension doesn't change whether a phone is a placeholder" (extension: u32) {
  for number in ["999-999-9999", "+1 555 555 5555", "123-456-7890", "217-555-0000"] {
    for mark in ["x", " ext. ", " #"] {
      expect quality_of(Record { ..empty, phone: "{number}{mark}{extension}" }, :phone)
        == quality_of(Record { ..empty, phone: number }, :phone)
    }
  }
}

// Writes the marked characters in their full-width forms.
fn widened(text: Str, is_marked: [Bool]) -> Text {
  var wide = ""
  for at, byte in text.bytes {
    offset: u32 = if is_marked[at] and byte != ' ' { 0xfee0 } else { 0 }
    wide.push_char(Char.of(offset + byte) else panic("each has a full-width form"))
  }

  wide
}

// An e-mail address is left out, since mail to a full-width one wouldn't reach the same mailbox.
test "a record reads the same with any characters in full width" (is_marked: [Bool; 32]) {
  for (name, phone) in [
    ("O'Brien, Robert & Mary", "+44 (0)20 7946 0958 #12"),
    ("Mr. & Mrs. Robert Smith, Jr.", "+1 217-555-0134 EXT. 12"),
    ("N/A", "999-999-9999 x1"),
  ] {
    record = Record {
      ..empty,
      name,
      phone,
      address: "12 Elm St. #4",
      birth_date: "1980-03-14T00:00",
    }

    wide = Record {
      ..empty,
      name: widened(name, is_marked),
      phone: widened(phone, is_marked),
      address: widened(record.address, is_marked),
      birth_date: widened(record.birth_date, is_marked),
    }

    expect Profile.of(wide, 1) == Profile.of(record, 1)
  }
}
